Run from 2027-01-04T08:00:00Z to 2027-01-04T10:00:00Z, 7200 s, MKT constant 10000 K

Probe top: PASS
  Mean kinetic temperature  4.285843 to 6.589162 °C   allowed 3 to 7 °C           PASS
  Too warm                  0 to 600 s                allowed 900 s               PASS
  Too cold                  0 to 0 s                  allowed 0 s                 PASS
  Missing                   600 s, longest gap 600 s  allowed 1800 s, gap 1200 s  PASS
  Seconds against 2 to 8 °C: 6600 inside, 0 outside, 600 uncertain

Probe door: RETEST
  Mean kinetic temperature  4.740332 to 7.596992 °C   allowed 3 to 7 °C           RETEST
  Too warm                  0 to 1200 s               allowed 900 s               RETEST
  Too cold                  0 to 0 s                  allowed 0 s                 PASS
  Missing                   600 s, longest gap 600 s  allowed 1800 s, gap 1200 s  PASS
  Seconds against 2 to 8 °C: 6000 inside, 0 outside, 1200 uncertain

Run: RETEST
