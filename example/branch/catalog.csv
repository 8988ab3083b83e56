call_number,status
001.94 SAG,
398.2 GRI,
523.1 HAW,
940.3 TUC,on loan
92 ADAMS,on loan
92 CURIE,
AUSTEN J,
ELIOT G,
MORRISON T,
WOOLF V,
DVD JAWS,
J 398.2 GRI,
J599.7 BAT,
J FIC DAHL,
J GRAPHIC PILKEY,
