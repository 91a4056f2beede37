-- A report that's about to be signed, as the first release saved it. It has each kind of fluid, and
-- no two of its entries are alike, so one that's shown in another's place is noticed.
insert into st_member (id, name, stamp) values ('m-max', 'max', 'stamp');

insert into weighing
  (id, mechanic_id, mechanic, opened_at, revision, aircraft, tolerance_lb, pitch_deg, status, figures)
values (7001, 'm-max', 'max', '2026-12-28 23:45:17.194282+00', 9, 'N4821K', 2.5, -1.75, 'finished', '{
  "nose": {"weight_lb": 400.4, "arm_in": -9.15, "moment_lb_in": -3663.660},
  "left_main": {"weight_lb": 1096.5, "arm_in": 56.43, "moment_lb_in": 61875.495},
  "right_main": {"weight_lb": 1121.2, "arm_in": 55.84, "moment_lb_in": 62607.808},
  "fluids_weight_lb": -225.1, "fluids_moment_lb_in": -11793.735,
  "empty_weight_lb": 2393.0, "moment_lb_in": 109025.908, "arm_in": 45.56}');

insert into reaction (mechanic_id, weighing_id, scale, measured) values
  ('m-max', 7001, 'right_main', '{"arm_in": 54.65, "cg_height_in": 38.80, "readings": [
    {"gross_lb": 1131.7, "tare_lb": 10.5}]}'),
  ('m-max', 7001, 'nose', '{"arm_in": -10.50, "cg_height_in": 44.25, "readings": [
    {"gross_lb": 412.3, "tare_lb": 12.0}, {"gross_lb": 411.9, "tare_lb": 11.5}]}'),
  ('m-max', 7001, 'left_main', '{"arm_in": 55.20, "cg_height_in": 40.10, "readings": [
    {"gross_lb": 1105.0, "tare_lb": 9.5}, {"gross_lb": 1107.0, "tare_lb": 9.0},
    {"gross_lb": 1104.6, "tare_lb": 8.5}]}');

insert into fluid (mechanic_id, weighing_id, name, state, counts_in_empty_weight, weight_lb, arm_in) values
  ('m-max', 7001, 'oil', 'drained', true, 15.5, -14.25),
  ('m-max', 7001, 'usable fuel', 'aboard', false, 240.6, 48.10),
  ('m-max', 7001, 'hydraulic fluid', 'aboard', true, 3.2, 21.40),
  ('m-max', 7001, 'water', 'drained', false, 41.7, 96.00);
