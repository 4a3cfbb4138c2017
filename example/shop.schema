# Customers refer to each other, and customers and orders refer to each other in a circle.
table customers {
  id: int
  name: text
  country: text
  referrer: int?
  last_order: int?
  key (id)
  index (country)
  reference (referrer) to customers
  reference (last_order) to orders
}

table orders {
  id: int
  customer: int
  placed: text
  key (id)
  reference (customer) to customers
}

table lines {
  order_id: int
  line: int
  product: text
  key (order_id, line)
  reference (order_id) to orders
  reference (product) to products
}

table products {
  code: text
  title: text?
  key (code)
}
