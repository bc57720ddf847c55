{"played_to":"2027-01-07T20:33:19.750Z","expedition":{"crossing":{"gap":619,"capacity":10,"camels":[{"mile":0,"water":10,"stops":[{"mile":2,"arrives_with":8,"leaves_with":2},{"mile":0,"arrives_with":0,"leaves_with":0}]},{"mile":0,"water":10,"stops":[{"mile":2,"arrives_with":8,"leaves_with":2},{"mile":0,"arrives_with":0,"leaves_with":0}]},{"mile":0,"water":0,"stops":[]},{"mile":0,"water":0,"stops":[]}],"piles":[{"jars":0,"reserved":0,"expected":0},{"jars":0,"reserved":0,"expected":0},{"jars":0,"reserved":0,"expected":12},{"jars":0,"reserved":0,"expected":0},{"jars":0,"reserved":0,"expected":0},{"jars":0,"reserved":0,"expected":0},{"jars":0,"reserved":0,"expected":0},{"jars":0,"reserved":0,"expected":0},{"jars":0,"reserved":0,"expected":0},{"jars":0,"reserved":0,"expected":0},{"jars":0,"reserved":0,"expected":0},{"jars":0,"reserved":0,"expected":0},{"jars":0,"reserved":0,"expected":0}],"drawn":20,"drunk":0},"plan":{"depots":[2,4,5],"routes":[2,2,4,null]},"guide":{"stride":3},"hour":871,"camped_at":871,"wells_reached":114,"coins":1673,"log":[{"gap":2,"jars_spent":3,"jars_abandoned":0,"camels":3,"hours":1},{"gap":3,"jars_spent":6,"jars_abandoned":0,"camels":3,"hours":2},{"gap":7,"jars_spent":12,"jars_abandoned":0,"camels":3,"hours":4},{"gap":23,"jars_spent":18,"jars_abandoned":0,"camels":3,"hours":6},{"gap":89,"jars_spent":24,"jars_abandoned":0,"camels":3,"hours":8},{"gap":113,"jars_spent":136,"jars_abandoned":6,"camels":3,"hours":54},{"gap":523,"jars_spent":220,"jars_abandoned":8,"camels":4,"hours":92}]}}
