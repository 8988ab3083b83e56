prefix,name,classed
,Nonfiction,
92,Biography,
*,Fiction,
J,Children,yes
J FIC,Children's fiction,
DVD,Films,
