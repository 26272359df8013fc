judge,winner,loser
Cy,Atlas,Cinder
Cy,Beacon,Echo
