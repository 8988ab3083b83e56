call_number,title,status
FIC TOLKIEN,The Hobbit,on shelf
641.5945 HAZ,Essentials of Classic Italian Cooking,on shelf
005.133 KER,The C Programming Language,on shelf
001.94 SAG,The Demon-Haunted World,on loan
153.42 KAH,"Thinking, Fast and Slow",on shelf
158.1 CLE,Atomic Habits,on loan
398.2 GRI,Grimms' Fairy Tales,on shelf
523.1 HAW,A Brief History of Time,on shelf
576.82 DAR,On the Origin of Species,on shelf
598.097 SIB,The Sibley Guide to Birds,on shelf
635.9 JEK,Colour in the Flower Garden,on shelf
641.013 BRI,The Physiology of Taste,on shelf
641.5 NOS,"Salt, Fat, Acid, Heat",on shelf
641.5 ROM,Joy of Cooking,on shelf
641.555 OLI,30-Minute Meals,on loan
641.815 FOR,Flour Water Salt Yeast,on shelf
759.4 MON,Monet's Garden,on shelf
796.522 KRA,Into Thin Air,on shelf
822.33 SHA,Hamlet,on shelf
914.204 BRY,Notes from a Small Island,on shelf
940.3 TUC,The Guns of August,on shelf
973.7 GOO,Team of Rivals,on shelf
FIC ACHEBE,Things Fall Apart,on loan
FIC AUSTEN,Emma,on shelf
FIC GARCÍA MÁRQUEZ,One Hundred Years of Solitude,on shelf
FIC MORRISON,Beloved,on shelf
FIC MURAKAMI,Norwegian Wood,on shelf
FIC O'BRIEN,The Things They Carried,on shelf
FIC WOOLF,To the Lighthouse,on loan
