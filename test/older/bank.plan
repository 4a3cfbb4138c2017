start accounts where id < 30
start orders
cut orders (buyer) to people
cut orders (seller) to people
mask orders (buyer) with null
