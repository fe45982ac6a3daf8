       Suspect, losing 1395 l/h: High Street, Mill Lane, Church Road, Park Avenue, Station Road, Orchard Way, Pond Close, Clinic Drive
01:01  Shut V5
       Off: Orchard Way, Pond Close
01:05  Open V5
       Suspect, losing 1383 l/h: Orchard Way, Pond Close
01:09  Shut V6
       Off: Pond Close
01:13  Open V6
01:17  Done: no safe step would narrow it further
       Suspect, losing 1383 l/h: Orchard Way
