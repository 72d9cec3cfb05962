import ./geometry { vector }

const screen = vector(1280.0, 800.0)

expect shot_for(vector(0.0, 0.0), screen) is none
expect shot_for(vector(12.0, 0.0), screen) is none
expect shot_for(vector(12.5, 0.0), screen) == Shot { bearing: 270.0, power: 1 }
expect shot_for(vector(0.0, 132.0), screen) == Shot { bearing: 0.0, power: 50 }
expect shot_for(vector(-900.0, -900.0), screen) == Shot { bearing: 135.0, power: 100 }
