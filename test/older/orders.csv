id,buyer,seller
1,ana@mail.example,shop@mail.example
2,,shop@mail.example
