Line  Step                                          Plain in  Fused in  Plain kept  Fused kept
   5  filter status == "paid"                              6         6           4           0
   6  flatten items as item                                4         4           6           0
   7  map {id, customer, amount: item.price * i...         6         6           6           0
   9  filter amount > 50                                   6         3           4           0
   9  limit 2                                              4         2           2           2
  11  running {so_far: sum(amount)}                        6         6           6           0
  11  map {id, so_far}                                     6         6           6           6
  14  group by customer {spent: sum(amount)}               6         6           3           3
  15  sort by spent desc                                   3         3           3           3
  16  limit 2                                              3         2           2           2
      total                                               50        44          42          16

Output          Plain  Fused  Result
first_large         2      2  same
revenue             6      6  same
best_customers      2      2  same

The fused version read 6 of 6 records.
Both versions give the same records in the same order.
