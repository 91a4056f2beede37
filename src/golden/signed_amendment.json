{
  "id": 7002,
  "status": "signed",
  "revision": 5,
  "aircraft": "N4821K",
  "mechanic": "ann",
  "opened_at": "2027-01-05T23:45:17.194282Z",
  "amends": 7001,
  "installed": {"battery": {"weight_lb": 23.0, "arm_in": -5.00}, "GPS": {"weight_lb": 6.5, "arm_in": 14.25}},
  "removed": {"battery": {"weight_lb": 27.0, "arm_in": -5.50}},
  "figures": {"empty_weight_lb": 2395.5, "moment_lb_in": 109152.033, "arm_in": 45.57},
  "signature": {"inspector_id": "m-ida", "inspector": "ida", "signed_at": "2027-01-07T00:15:17.432286Z"}
}
