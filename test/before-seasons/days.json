{"days":[{"block":"north","date":"2026-07-01","status":"measured","degree_days":10.00,"frost_hours":0,"hours":24,"estimated_hours":0,"missing_hours":0,"zone":"Europe/Paris","base_c":10.00,"cap_c":30.00,"frost_c":0.00},{"block":"north","date":"2026-07-02","status":"incomplete","degree_days":null,"frost_hours":0,"hours":24,"estimated_hours":0,"missing_hours":3,"zone":"Europe/Paris","base_c":10.00,"cap_c":30.00,"frost_c":0.00},{"block":"north","date":"2026-07-03","status":"incomplete","degree_days":null,"frost_hours":0,"hours":24,"estimated_hours":0,"missing_hours":6,"zone":"Europe/Paris","base_c":10.00,"cap_c":30.00,"frost_c":0.00},{"block":"north","date":"2026-07-04","status":"measured","degree_days":10.00,"frost_hours":0,"hours":24,"estimated_hours":0,"missing_hours":0,"zone":"Europe/Paris","base_c":10.00,"cap_c":30.00,"frost_c":0.00},{"block":"north","date":"2026-07-05","status":"measured","degree_days":10.00,"frost_hours":0,"hours":24,"estimated_hours":0,"missing_hours":0,"zone":"Europe/Paris","base_c":10.00,"cap_c":30.00,"frost_c":0.00}]}