Run from 2027-01-04T08:00:00Z to 2027-01-04T10:00:00Z, 7200 s, MKT constant 10000 K

Probe top: PASS
  Mean kinetic temperature  3.858708 to 5.787938 °C   allowed 3 to 7 °C               PASS
  Too warm                  0 to 0 s                  allowed 900 s                   PASS
  Too cold                  0 to 0 s                  allowed 0 s                     PASS
  Missing                   600 s, longest gap 600 s  allowed 1800 s, gap 1200 s      PASS
  Change per minute         none too fast             allowed rise 0.3, fall 0.15 °C  PASS
  Seconds against 2 to 8 °C: 7200 inside, 0 outside, 0 uncertain

Probe door: RETEST
  Mean kinetic temperature  3.817013 to 7.751570 °C   allowed 3 to 7 °C              RETEST
  Too warm                  0 to 2442 s               allowed 900 s                  RETEST
  Too cold                  0 to 298 s                allowed 0 s                    RETEST
  Missing                   600 s, longest gap 600 s  allowed 1800 s, gap 1200 s     PASS
  Change per minute         none too fast             allowed rise 0.6, fall 0.3 °C  PASS
  Seconds against 2 to 8 °C: 4758 inside, 0 outside, 2442 uncertain

Run: RETEST
