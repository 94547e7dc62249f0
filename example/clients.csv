client,gym,lift,best
Ana,Garage,Squat,80
Ana,Garage,Press,37.5
Ben,Club,Squat,142.5
Ben,Club,Press,60
