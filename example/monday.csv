time,stretch,outcome,obstacle,robot
2025-01-13T07:10:00+02:00,kopli-1,blocked,scooter,R12
2025-01-13T07:55:00+02:00,kopli-1,passed,,R07
2025-01-13T08:20:00+02:00,kalaranna-1,blocked,scooter,R12
2025-01-13T08:05:00+02:00,kalaranna-1,passed,,R31
2025-01-13T08:40:00+02:00,vabriku-2,blocked,scooter,R07
2025-01-13T09:15:00+02:00,soo-1,blocked,snowbank,R31
