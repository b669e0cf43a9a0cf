search,title,grade,title_match,body_match,age_days,clicks,rating,official,spam
sourdough starter,Sourdough starter kits: 40% off today,0,0.95,0.35,2,640,3.1,0,0.55
sourdough starter,Why is my starter not rising?,2,0.5,0.8,410,5200,4.5,0,0.05
sourdough starter,A sourdough starter in seven days,3,0.9,0.92,1100,48000,4.8,0,0.02
sourdough starter,Ten things to bake with discard,1,0.1,0.55,30,2100,4.2,0,0.1
sourdough starter,"Wild yeast: feeding, storing and reviving it",3,0.3,0.95,1900,9900,4.9,0,0.01
sourdough starter,Grandma Ilse's starter notes,2,0.5,0.75,,310,4.6,0,0.03
sourdough starter,Bakery names its sourdough starter Clint Yeastwood,0,0.8,0.3,6,1500,,0,0.2
sourdough starter,Rye or wheat for a sourdough starter?,2,0.8,0.78,240,870,,0,0.04
aurora tonight,Aurora tonight: the great storm of two years ago,0,1,0.7,730,91000,4.4,0,0.05
aurora tonight,Three-hour geomagnetic forecast,3,0.2,0.8,0,3400,,1,0
aurora tonight,What causes the aurora?,1,0.5,0.65,2200,56000,4.8,0,0.01
aurora tonight,Live: clear skies and a strong aurora,3,0.5,0.75,0,420,,0,0.08
aurora tonight,Aurora tonight? Last month's best photos,1,0.95,0.55,34,12000,4.5,0,0.15
aurora tonight,AURORA TONIGHT!!! Claim your free tour,0,1,0.4,1,260,1.6,0,0.93
aurora tonight,Solar flare may light up the weekend,2,0.1,0.7,2,1900,4,0,0.06
aurora tonight,Dark places to watch the aurora,2,0.5,0.7,150,7600,4.6,0,0.03
renew passport,Renew passport fast: express agency,0,1,0.8,12,8800,2.9,0,0.58
renew passport,Adult passport renewal,3,0.7,0.85,320,120000,,1,0
renew passport,How I renewed my passport in nine days,1,0.8,0.7,45,3900,4.3,0,0.1
renew passport,Photo rules for passports,2,0.4,0.6,500,41000,,1,0
renew passport,Current fees and waiting times,3,0.1,0.7,7,26000,,1,0
renew passport,Renew passport online free renew now,0,1,0.9,3,150,1.2,0,0.97
renew passport,A checklist to renew your passport,2,0.9,0.8,200,2700,4.4,0,0.07
renew passport,Forum: renew a passport from abroad?,1,0.85,0.5,,980,3.5,0,0.12
budget headphones,The best budget headphones of five years ago,0,1,0.85,1830,150000,4.6,0,0.05
budget headphones,We tested 31 pairs under $60,3,0.2,0.9,20,6100,4.8,0,0.04
budget headphones,Budget headphones worth buying this winter,3,0.95,0.85,40,4400,4.5,0,0.3
budget headphones,Top 99 budget headphones (number 7 will shock you),0,1,0.6,5,19000,2.2,0,0.66
budget headphones,This week's headphone deals,2,0.5,0.6,1,2300,3.9,0,0.52
budget headphones,Wired or wireless on a budget?,2,0.5,0.7,130,3100,4.3,0,0.06
budget headphones,Orla H2 headphones: product page,1,0.5,0.5,95,14000,4.1,1,0.1
budget headphones,How headphone drivers work,0,0.4,0.45,900,22000,4.7,0,0.01
fix leaking tap,Replace a worn washer or cartridge,3,0.1,0.9,2600,67000,4.9,0,0.02
fix leaking tap,Fix a leaking tap: plumbers near you,0,1,0.3,4,90,,0,0.48
fix leaking tap,How to fix a leaking tap,3,1,0.9,800,31000,4.6,0,0.03
fix leaking tap,How to fix a leaking tap (reprint),2,1,0.9,800,12000,4.6,0,0.25
fix leaking tap,Council to fix leaking tap in town square,0,0.9,0.35,1,45,,1,0.02
fix leaking tap,Find your stopcock first,2,0,0.6,1500,18000,4.7,0,0.01
fix leaking tap,Mixer tap drips from the base,2,0.35,0.8,950,8400,4.4,0,0.05
fix leaking tap,What a leaking tap costs in a year,1,0.65,0.45,60,0,,0,0.1
python sort list,Sorting techniques: the language manual,3,0.35,0.95,210,88000,,1,0
python sort list,Python: sort a list by any key,3,1,0.9,1400,54000,4.8,0,0.02
python sort list,Sort a list with cmp in Python 2,0,0.9,0.8,4700,73000,4.1,0,0.02
python sort list,sort() or sorted()?,2,0.35,0.85,600,16000,4.6,0,0.03
python sort list,Zoo sorts out its python waiting list,0,0.75,0.15,3,2900,,0,0.1
python sort list,Python sort list: 500 interview answers,1,1,0.55,15,700,2.8,0,0.71
python sort list,Sort a Python list of dictionaries,2,0.9,0.8,980,21000,4.5,0,0.04
python sort list,Lecture notes on stable sorting,1,0.25,0.6,1250,,,0,0.01
