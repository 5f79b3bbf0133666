In nomine d<ex>omi</ex>ni amen. Nouerint uniuersi
p<ex>rae</ex>sentes q<ex>uo</ex>d ego Iohannes <del>filius
Roberti</del> de <gap n="5-7"/> dedi <add>et concessi</add>
p<ex>rae</ex>dicte ecclesie <gap n="2"/> acras terre.
