{"fixes":[{"name":"1","depth":50,"positions":[{"east":100.00000504013053,"north":-99.99999559514563,"misfits":[-3.410605131648481e-13,0],"ruled_out":true},{"east":100.00000504013053,"north":99.99999559514563,"misfits":[-3.410605131648481e-13,0],"ruled_out":false}],"pings":[{"beacon":"A","seconds":0.09797959,"status":"used","is_too_short":false,"paths":[{"range":146.96938499924116,"across":141.42135668651738,"length":146.96938499924116,"seconds":0.0979795899994941,"degrees":-15.793169000601532,"turns":0,"shallowest":50,"deepest":90}]},{"beacon":"B","seconds":0.60428102,"status":"used","is_too_short":false,"paths":[{"range":906.4215299995881,"across":905.5385083180031,"length":906.4215299995881,"seconds":0.6042810199997253,"degrees":-2.5292599710013564,"turns":0,"shallowest":50,"deepest":90}]}],"disagreements":[],"time":1800000000,"track":"settled"},{"name":"2","depth":50,"positions":[{"east":129.99999583779274,"north":100.00001449197545,"misfits":[-5.432206933164707e-7,0.0000014581019058823586,-0.0000018782741335598985],"ruled_out":false}],"pings":[{"beacon":"A","seconds":0.11254629,"status":"used","is_too_short":false,"paths":[{"range":168.81943499730417,"across":164.0121996462733,"length":168.81943499730417,"seconds":0.11254628999820278,"degrees":-13.705979899125435,"turns":0,"shallowest":50,"deepest":90}]},{"beacon":"B","seconds":0.58442755,"status":"used","is_too_short":false,"paths":[{"range":876.6413249996265,"across":875.7282756067094,"length":876.6413249996265,"seconds":0.5844275499997511,"degrees":-2.615239685938983,"turns":0,"shallowest":50,"deepest":90}]},{"beacon":"C","seconds":0.32221456,"status":"used","is_too_short":false,"paths":[{"range":483.3218399997452,"across":481.6637842112891,"length":483.3218399997452,"seconds":0.3222145599998302,"degrees":-4.747262244456973,"turns":0,"shallowest":50,"deepest":90}]}],"disagreements":[],"time":1800000020,"track":"open"},{"name":"3","depth":50,"positions":[{"east":69.99999758035011,"north":99.99999459965666,"misfits":[-2.642134120378614e-7,0.000001081091795640532,-0.0000012245620837347815],"ruled_out":false}],"pings":[{"beacon":"A","seconds":0.08563488,"status":"used","is_too_short":false,"paths":[{"range":128.45231999968988,"across":122.06555006758758,"length":128.45231999968988,"seconds":0.08563487999979325,"degrees":-18.14359663890324,"turns":0,"shallowest":50,"deepest":90}]},{"beacon":"B","seconds":0.62414386,"status":"used","is_too_short":false,"paths":[{"range":936.2157899996938,"across":935.3608958283165,"length":936.2157899996938,"seconds":0.6241438599997956,"degrees":-2.448718603039929,"turns":0,"shallowest":50,"deepest":90}]},{"beacon":"C","seconds":0.36196992,"status":"used","is_too_short":false,"paths":[{"range":542.9548799996971,"across":541.479456411308,"length":542.9548799996971,"seconds":0.3619699199997981,"degrees":-4.22486188443453,"turns":0,"shallowest":50,"deepest":90}]}],"disagreements":[],"time":1800000021.5,"track":"open"}],"maps":[{"depth":50,"farthest":1080,"beacons":[{"beacon":"A","at":{"east":0,"north":0},"shadows":[]},{"beacon":"B","at":{"east":1000,"north":0},"shadows":[]},{"beacon":"C","at":{"east":610,"north":140},"shadows":[]}],"grid":{"north_west":{"east":0,"north":150},"cell":30,"rows":[[3,3,3,3,3,3,3,3,3,3,3,3,3,3,3,3,3,3,3,3,3,3,3,3,3,3,3,3,3,3,3,3,3,3,3],[3,3,3,3,3,3,3,3,3,3,3,3,3,3,3,3,3,3,3,3,3,3,3,3,3,3,3,3,3,3,3,3,3,3,3],[3,3,3,3,3,3,3,3,3,3,3,3,3,3,3,3,3,3,3,3,3,3,3,3,3,3,3,3,3,3,3,3,3,3,3],[3,3,3,3,3,3,3,3,3,3,3,3,3,3,3,3,3,3,3,3,3,3,3,3,3,3,3,3,3,3,3,3,3,3,3],[3,3,3,3,3,3,3,3,3,3,3,3,3,3,3,3,3,3,3,3,3,3,3,3,3,3,3,3,3,3,3,3,3,3,3],[3,3,3,3,3,3,3,3,3,3,3,3,3,3,3,3,3,3,3,3,3,3,3,3,3,3,3,3,3,3,3,3,3,3,3]]}}]}
