destination,minutes,rate
UK Fixed,182440,0.0031
UK Mob,96310,0.012
UK Mob O2,41875,0.0145
FR Fix,77002,0.004
FR Mob Orange,23110,0.031
DE Mobile,58400,0.024
Peru - Lima,4120,0.0085
