A layout
B habit letters: A reads "u", B reads "v"
A habit abbreviation: A supplies "rae", B supplies "re"
? 1 letters, lines 1/1: Nouerint / Noverint
? 2 letters, lines 1/1: uniuersi / universi
? 3 abbreviation, lines 2/2: p<ex>rae</ex>sentes / p<ex>re</ex>sentes
B 4 damage-compatible, lines 3/3: <gap n="5-7"/> / Burton
A 5 correction, lines 3/3: <add>et concessi</add> / et concessi
? 6 abbreviation, lines 4/4: p<ex>rae</ex>dicte / p<ex>re</ex>dicte
= 7 damage-conflict, lines 4/4: <gap n="2"/> / quinque
quin<gap n="3"/>
