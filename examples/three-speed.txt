# A Simpson three-speed: two gear sets that share a sun.
gearset single sun sun 33 ring front-ring 72 carrier output
gearset single sun sun 33 ring output 72 carrier rear-carrier
clutch forward joins input front-ring 700
clutch direct joins input sun 500
clutch band holds sun 400
clutch low holds rear-carrier 900
