source orders

paid = orders | filter status == "paid" | map {id, customer}
output first = paid | limit 2
output per_customer = paid | group by customer {orders: count()}
