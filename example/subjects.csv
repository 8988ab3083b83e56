from,to,subject
000,099,General knowledge
004,006,Computing
92,,Biography
100,199,Philosophy
150,159,Psychology
200,299,Religion
300,399,Society
398,,Folk tales
400,499,Languages
500,599,Science
520,529,Astronomy
570,599,Nature
600,699,Technology
635,,Gardening
641,,Food & cooking
700,789,Arts
790,799,Sport & games
800,899,Literature
900,999,History
910,919,Travel
FIC,,Fiction
