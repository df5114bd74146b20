ann /plans/066485e0f7b4f0a70424bdca15e06d41/versions/1/result {"plan":"066485e0f7b4f0a70424bdca15e06d41","version":1,"changed_after_looking":false,"total":5,"runs":[{"run":1,"count":4},{"run":2,"count":1}]}
rae /plans/066485e0f7b4f0a70424bdca15e06d41/versions/1/result {"plan":"066485e0f7b4f0a70424bdca15e06d41","version":1,"changed_after_looking":false,"total":5,"runs":[{"run":1,"count":4},{"run":2,"count":1}]}
ann /plans {"items":[{"id":"066485e0f7b4f0a70424bdca15e06d41","title":"Flux","group":"diffuse","authors":["ann"],"invited":[],"latest_version":1,"changed_after_looking":false},{"id":"066485e10895402bc26149fa2a4b26d0","title":"Flux","group":"diffuse","authors":["ann"],"invited":[],"latest_version":1,"changed_after_looking":false}],"next":null}
ann /people/ann/looks {"items":[{"plan":"066485e0f7b4f0a70424bdca15e06d41","version":1,"at":"2027-01-08T02:40:30.232Z"}],"next":null}
ann /people/bob/looks {"items":[],"next":null}
ann /people/rae/looks {"items":[{"plan":"066485e0f7b4f0a70424bdca15e06d41","version":1,"at":"2027-01-08T02:40:30.233Z"}],"next":null}
ann /runs/1/permits {"items":[{"plan":"066485e0f7b4f0a70424bdca15e06d41","version":1,"status":"opened","approved_by":"rae","approved_at":"2027-01-08T02:40:29.126Z","opened_at":"2027-01-08T02:40:30.232Z","count":4,"changed_after_looking":false},{"plan":"066485e10895402bc26149fa2a4b26d0","version":1,"status":"unused","approved_by":"rae","approved_at":"2027-01-08T02:40:30.231Z"}],"next":null}
ann /runs/2/permits {"items":[{"plan":"066485e0f7b4f0a70424bdca15e06d41","version":1,"status":"opened","approved_by":"rae","approved_at":"2027-01-08T02:40:29.126Z","opened_at":"2027-01-08T02:40:30.232Z","count":1,"changed_after_looking":false},{"plan":"066485e10895402bc26149fa2a4b26d0","version":1,"status":"unused","approved_by":"rae","approved_at":"2027-01-08T02:40:30.231Z"}],"next":null}
ann /plans/066485e0f7b4f0a70424bdca15e06d41/versions/1 {"plan":"066485e0f7b4f0a70424bdca15e06d41","version":1,"is_latest":true,"changed_after_looking":false,"stage":"unblinded","description":"Cuts","selection":{"energy_gev":{"at_least":1000.0000},"zenith_deg":{},"charge_pe":{},"track_score":{}},"runs":[1,2],"history":[{"stage":"draft","by":"ann","at":"2027-01-08T02:40:28.022Z"},{"stage":"in_review","by":"ann","at":"2027-01-08T02:40:28.024Z"},{"stage":"in_comment","by":"rae","at":"2027-01-08T02:40:28.024Z"},{"stage":"approved","by":"rae","at":"2027-01-08T02:40:29.126Z"},{"stage":"unblinded","by":"ann","at":"2027-01-08T02:40:30.232Z"}],"review_remarks":"Sound","comments_close":"2027-01-08T02:40:29.024Z","standing_objections":[]}
ann /plans/066485e0f7b4f0a70424bdca15e06d41/permits {"items":[{"plan":"066485e0f7b4f0a70424bdca15e06d41","version":1,"status":"opened","approved_by":"rae","approved_at":"2027-01-08T02:40:29.126Z","opened_at":"2027-01-08T02:40:30.232Z","runs":[1,2],"count":5,"changed_after_looking":false}],"next":null}
ann /plans/066485e10895402bc26149fa2a4b26d0/versions/1 {"plan":"066485e10895402bc26149fa2a4b26d0","version":1,"is_latest":true,"changed_after_looking":false,"stage":"approved","description":"Cuts","selection":{"energy_gev":{"below":1000.0000},"zenith_deg":{},"charge_pe":{},"track_score":{}},"runs":[1,2],"history":[{"stage":"draft","by":"ann","at":"2027-01-08T02:40:29.128Z"},{"stage":"in_review","by":"ann","at":"2027-01-08T02:40:29.128Z"},{"stage":"in_comment","by":"rae","at":"2027-01-08T02:40:29.129Z"},{"stage":"approved","by":"rae","at":"2027-01-08T02:40:30.231Z"}],"review_remarks":"Sound","comments_close":"2027-01-08T02:40:30.129Z","standing_objections":[]}
ann /plans/066485e10895402bc26149fa2a4b26d0/permits {"items":[{"plan":"066485e10895402bc26149fa2a4b26d0","version":1,"status":"unused","approved_by":"rae","approved_at":"2027-01-08T02:40:30.231Z","runs":[1,2]}],"next":null}
