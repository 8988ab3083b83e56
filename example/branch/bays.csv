aisle,bay,first_book
1,A,AUSTEN J
1,B,MORRISON T
1,B,DVD JAWS
2,A,001.94 SAG
2,B,523.1 HAW
2,B,92 CURIE
3,A,J FIC DAHL
3,B,J 398.2 GRI
