Made in CN, sold in US: 2,000,000 devices at 699.00
  Steadyshift: 0.12 (fees 0.16; reduction 1 takes 0.04)
    lens shift on actuator, in US
  Imaging Pool: 0.42
    gyro control on actuator, in CN and US
    image fusion on sensor, in CN and US
  Periscope: 0.73 (fees 1.2582; capped at 1.00; reduction 2 takes 0.27)
    folded optics on tele lens, in CN and US
  Covered by suppliers
    phase autofocus on sensor, in CN and US
    lens shift on actuator, in CN
  Royalties: 1.27 per device, 2,540,000.00 in all

Made in IN, sold in IN: 3,000,000 devices at 349.00
  Steadyshift: 0.12
    gyro control on actuator, in IN
  Periscope: 0.60 (fees 0.6282; reduction 2 takes 0.0282 and stops at the floor)
    folded optics on tele lens, in IN
  Covered by suppliers
    phase autofocus on sensor, in IN
    lens shift on actuator, in IN
  Unlicensed
    image fusion on sensor, in IN
  Royalties: 0.72 per device, 2,160,000.00 in all

For the year, by license
  Steadyshift: 600,000.00 on 5,000,000 devices
  Imaging Pool: 840,000.00 on 2,000,000 devices
  Periscope: 3,260,000.00 on 5,000,000 devices

Saving from dropping  per device        in all
  autofocus                 0.00          0.00
  stabilization          0.08676    433,800.00
  second lens            0.69664  3,483,200.00

Royalties on 5,000,000 devices: 0.94 per device, 4,700,000.00 in all
That leaves out the unlicensed rights in 1 market.
