{"sitting":{"title":"Assembly of Varrow, day 41","government":{"name":"Lantern Party","seats":32},"opposition":{"name":"Harbor League","seats":29},"members":[{"id":7,"name":"Ada Thorne","side":"government","requests":[{"id":8,"span":{"leaves":0},"reason":"In hospital","is_firm":true}],"dissents":[]},{"id":9,"name":"Bram Okafor","side":"government","requests":[{"id":10,"span":{"leaves":0,"returns":780},"reason":"Opening a school","is_firm":false}],"dissents":[]},{"id":11,"name":"Cecily Vane","side":"government","requests":[{"id":12,"span":{"leaves":720,"returns":1020},"reason":"Trade talks","is_firm":false}],"dissents":[]},{"id":13,"name":"Tobias Wren","side":"government","requests":[{"id":14,"span":{"leaves":1020},"reason":"Town meeting","is_firm":false}],"dissents":[[3,"no"],[5,"no"]]},{"id":15,"name":"Edda Lind","side":"government","requests":[{"id":16,"span":{"leaves":1080,"returns":1200},"reason":"Radio interview","is_firm":false}],"dissents":[[5,"abstain"]]},{"id":17,"name":"Felix Marsh","side":"government","requests":[{"id":18,"span":{"leaves":1200},"reason":"Son's recital","is_firm":false}],"dissents":[]},{"id":19,"name":"Gideon Pike","side":"opposition","requests":[{"id":20,"span":{"leaves":0,"returns":930},"reason":"Floods at home","is_firm":false}],"dissents":[]},{"id":23,"name":"Noor Haddad","side":"opposition","requests":[{"id":24,"span":{"leaves":720,"returns":780},"reason":"Dentist","is_firm":false}],"dissents":[]},{"id":25,"name":"Ivo Castell","side":"opposition","requests":[{"id":26,"span":{"leaves":840},"reason":"A wedding","is_firm":false}],"dissents":[]},{"id":27,"name":"Marisol Quill","side":"opposition","requests":[{"id":28,"span":{"leaves":1050},"reason":"Giving a lecture","is_firm":false}],"dissents":[[5,"aye"]]}],"votes":[{"id":1,"title":"Ferry Subsidies Bill","time":630,"government_line":"aye","opposition_line":"no","is_barred":false},{"id":2,"title":"Motion to Save the Lighthouses","time":735,"government_line":"no","opposition_line":"aye","is_barred":false},{"id":3,"title":"Eel Fisheries Bill","time":870,"government_line":"aye","opposition_line":"no","is_barred":false},{"id":4,"title":"The Salt Budget","time":960,"government_line":"aye","opposition_line":"no","is_barred":true},{"id":6,"title":"Bell-Ringing Hours Order","time":1260,"government_line":"aye","opposition_line":"no","is_barred":false}],"last_id":28},"pairings":[{"pair":{"government":13,"opposition":27},"vote":6}],"kept_apart":[{"government":9,"opposition":21}]}
