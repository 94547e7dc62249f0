lift,week,day,percent,sets,reps,min_reps,max_reps,overshoot_percent,warmups
Squat,1,1,70,3,5,4,7,2.5,10@bar 5@60 3@80
Squat,2,1,72.5,3,5,4,7,2.5,10@bar 5@60 3@80
Squat,3,1,75,3,5,4,7,2.5,10@bar 5@60 3@80
Squat,4,1,77.5,3,5,4,7,2.5,10@bar 5@60 3@80
Squat,5,1,60,2,5,,,,10@bar
Squat,6,1,85,3,3+,,,0,10@bar 5@60 3@80 1@90
Press,1,2,65,3,8,6,10,2.5,10@bar
Press,2,2,70,3,8,6,10,2.5,10@bar
Press,3,2,75,3,8,6,10,2.5,10@bar
