{
  "id": 7001,
  "status": "signed",
  "revision": 9,
  "aircraft": "N4821K",
  "mechanic": "max",
  "opened_at": "2026-12-28T23:45:17.194282Z",
  "tolerance_lb": 2.5,
  "pitch_deg": -1.75,
  "scales": {
    "nose": {"arm_in": -10.50, "cg_height_in": 44.25, "readings": [
      {"gross_lb": 412.3, "tare_lb": 12.0}, {"gross_lb": 411.9, "tare_lb": 11.5}]},
    "left_main": {"arm_in": 55.20, "cg_height_in": 40.10, "readings": [
      {"gross_lb": 1105.0, "tare_lb": 9.5}, {"gross_lb": 1107.0, "tare_lb": 9.0},
      {"gross_lb": 1104.6, "tare_lb": 8.5}]},
    "right_main": {"arm_in": 54.65, "cg_height_in": 38.80, "readings": [
      {"gross_lb": 1131.7, "tare_lb": 10.5}]}
  },
  "fluids": {
    "hydraulic fluid": {"state": "aboard", "counts_in_empty_weight": true, "weight_lb": 3.2, "arm_in": 21.40},
    "oil": {"state": "drained", "counts_in_empty_weight": true, "weight_lb": 15.5, "arm_in": -14.25},
    "usable fuel": {"state": "aboard", "counts_in_empty_weight": false, "weight_lb": 240.6, "arm_in": 48.10},
    "water": {"state": "drained", "counts_in_empty_weight": false, "weight_lb": 41.7, "arm_in": 96.00}
  },
  "figures": {
    "nose": {"weight_lb": 400.4, "arm_in": -9.15, "moment_lb_in": -3663.660},
    "left_main": {"weight_lb": 1096.5, "arm_in": 56.43, "moment_lb_in": 61875.495},
    "right_main": {"weight_lb": 1121.2, "arm_in": 55.84, "moment_lb_in": 62607.808},
    "fluids_weight_lb": -225.1,
    "fluids_moment_lb_in": -11793.735,
    "empty_weight_lb": 2393.0,
    "moment_lb_in": 109025.908,
    "arm_in": 45.56
  },
  "signature": {"inspector_id": "m-ida", "inspector": "ida", "signed_at": "2027-01-04T00:15:17.432286Z"}
}
