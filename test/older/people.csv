email
ana@mail.example
shop@mail.example
