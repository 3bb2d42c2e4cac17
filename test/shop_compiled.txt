# Loop 1
left5 = 2
totals6 = Totals({"so_far": sum})
groups8 = Groups({"spent": sum})
for r0 in read("orders"):
    if r0.status == "paid":  # line 5
        for item2 in coalesce(r0.items, []):  # line 6
            r2 = {**r0, "item": item2}
            r3 = {"id": r2.id, "customer": r2.customer, "amount": r2.item.price * r2.item.quantity}  # line 7
            if left5 > 0:
                if r3.amount > 50:  # line 9
                    left5 -= 1  # line 9
                    emit("first_large", r3)
            totals6.add({"so_far": r3.amount})  # line 11
            r6 = {**r3, **totals6}
            r7 = {"id": r6.id, "so_far": r6.so_far}  # line 11
            emit("revenue", r7)
            groups8.add({"customer": r3.customer}, {"spent": r3.amount})  # line 14

# Loop 2
sorted9 = SortBuffer(desc)
for r8 in groups8:
    sorted9.add([r8.spent], r8)  # line 15

# Loop 3
left10 = 2
for r9 in sorted9:
    left10 -= 1  # line 16
    emit("best_customers", r9)
    if not (left10 > 0):
        break

10 steps became 3 loops, with 2 buffers.

Buffer groups8, for line 14 (group by customer {spent: sum(amount)})
  Why:    Any later record could change a group.
  Holds:  Each distinct key and its totals, and not the records.
  When:   Loop 1 fills it, and loop 2 reads it.
  For:    best_customers

Buffer sorted9, for line 15 (sort by spent desc)
  Why:    The last record to arrive could belong first.
  Holds:  Every record that reaches the sort.
  When:   Loop 2 fills it, and loop 3 reads it.
  For:    best_customers

Shared line 7 (map {id, customer, amount: item.price * item.quantity}), computed once for first_large, revenue, best_customers.
