# An eight-speed with four gear sets, laid out like a ZF 8HP. Each gear takes three clutches.
gearset single sun sun12 48 ring ring1 96 carrier ring4
gearset single sun sun12 48 ring sun3 96 carrier input
gearset single sun sun3 69 ring sun4 111 carrier carrier3
gearset single sun sun4 23 ring ring4 85 carrier output
clutch A holds sun12 700
clutch B holds ring1 1400
clutch C joins input sun4 900
clutch D joins carrier3 output 1500
clutch E joins sun3 sun4 700
