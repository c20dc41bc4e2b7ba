--flow 20:10000:20 --sea -1:3.9:0.1 --roughness 0.02:0.05:0.002
