judge,winner,loser
Bo,Atlas,Drift
Bo,Drift,Echo
Bo,Cinder,Atlas
