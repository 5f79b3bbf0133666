In nomine d<ex>omi</ex>ni amen. Noverint universi
p<ex>re</ex>sentes q<ex>uo</ex>d ego Iohannes <del>filius</del>
<del>Roberti</del> de Burton dedi et concessi
p<ex>re</ex>dicte ecclesie quinque acras terre.
