aisle,bay,first_book
1,A,005.133 KER
1,B,523.1 HAW
2,A,641.5945 HAZ
2,B,822.33 SHA
3,A,FIC AUSTEN
3,B,FIC MURAKAMI
