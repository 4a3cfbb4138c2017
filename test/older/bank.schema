table accounts { id: int  balance: int  key (id) }
table people { email: text  key (email) }
table orders {
  id: int  buyer: text?  seller: text?  key (id)
  reference (buyer) to people  reference (seller) to people
}
