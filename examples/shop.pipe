# Three reports from one stream of orders.
source orders

paid = orders
  | filter status == "paid"
  | flatten items as item
  | map {id, customer, amount: item.price * item.quantity}

output first_large = paid | filter amount > 50 | limit 2

output revenue = paid | running {so_far: sum(amount)} | map {id, so_far}

output best_customers = paid
  | group by customer {spent: sum(amount)}
  | sort by spent desc
  | limit 2
