# Our customers in Portugal, with two orders each, and all the lines of those orders.
start customers where country = 'PT'
children of customers in orders (customer) limit 2
children of orders in lines (order_id)

# Leave out whoever referred them, and hide their names.
cut customers (referrer) to customers
mask customers (name) with 'A customer'
