-- A signed amendment of the report in finished_report.sql, as the first release with amendments saved it.
insert into st_member (id, name, stamp) values ('m-ann', 'ann', 'stamp');

insert into weighing
  (id, mechanic_id, mechanic, opened_at, revision, aircraft, status, base, equipment, totals, signature)
values (7002, 'm-ann', 'ann', '2027-01-05 23:45:17.194282+00', 5, 'N4821K', 'signed',
  '{"id": 7001, "signed_at": "2027-01-04T00:15:17.432286Z", "foremost_in": -9.15, "aftmost_in": 56.43,
    "totals": {"empty_weight_lb": 2393.0, "moment_lb_in": 109025.908, "arm_in": 45.56}}',
  '{"installed": {"GPS": {"weight_lb": 6.5, "arm_in": 14.25}, "battery": {"weight_lb": 23.0, "arm_in": -5.00}},
    "removed": {"battery": {"weight_lb": 27.0, "arm_in": -5.50}}}',
  '{"empty_weight_lb": 2395.5, "moment_lb_in": 109152.033, "arm_in": 45.57}',
  '{"inspector_id": "m-ida", "inspector": "ida", "signed_at": "2027-01-07T00:15:17.432286Z"}');
