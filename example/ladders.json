{
  "ages": [
    [0, 13, 18, 25, 35, 45, 55, 65],
    [0, 18, 35, 55],
    [0, 18],
    [0]
  ],
  "starts": ["30m", "1h", "3h", "1d"],
  "branches": [
    ["Central", "Downtown", "Whole city"],
    ["Harbor", "Downtown", "Whole city"],
    ["Elm Park", "Northside", "Whole city"],
    ["Hillcrest", "Northside", "Whole city"],
    ["Bookmobile", "Whole city"]
  ],
  "lengths": [
    [0, 15, 30, 60],
    [0, 30],
    [0]
  ]
}
