lift,week,percent,sets,reps,min_reps,max_reps,overshoot_percent
Squat,1,70,3,5,4,7,2.5
Squat,2,72.5,3,5,4,7,2.5
Squat,3,75,3,5,4,7,2.5
Squat,4,77.5,3,5,4,7,2.5
Squat,5,60,2,5,,,
Squat,6,85,3,3,,,0
Press,1,65,3,8,6,10,2.5
Press,2,70,3,8,6,10,2.5
Press,3,75,3,8,6,10,2.5
