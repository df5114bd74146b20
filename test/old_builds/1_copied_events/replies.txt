ann /plans/06648523efe058a71370b152d39c6d23/versions/1/result {"plan":"06648523efe058a71370b152d39c6d23","version":1,"changed_after_looking":false,"total":1,"runs":[{"run":1,"count":1}]}
ann /plans/0664852400c878bf48e5d594ec6e62cf/versions/1/result {"plan":"0664852400c878bf48e5d594ec6e62cf","version":1,"changed_after_looking":false,"total":2,"runs":[{"run":1,"count":2}]}
ann /plans/0664852433d2e056965b54b50365f58b/versions/1/result {"plan":"0664852433d2e056965b54b50365f58b","version":1,"changed_after_looking":true,"total":2,"runs":[{"run":1,"count":1},{"run":2,"count":1},{"run":100,"count":0}]}
rae /plans/06648523efe058a71370b152d39c6d23/versions/1/result {"plan":"06648523efe058a71370b152d39c6d23","version":1,"changed_after_looking":false,"total":1,"runs":[{"run":1,"count":1}]}
ann /plans {"items":[{"id":"06648523efe058a71370b152d39c6d23","title":"Flux","group":"diffuse","authors":["ann"],"invited":[],"latest_version":1,"changed_after_looking":false},{"id":"0664852400c878bf48e5d594ec6e62cf","title":"Flux","group":"diffuse","authors":["ann"],"invited":[],"latest_version":1,"changed_after_looking":false},{"id":"0664852411b4802351fb41268288660d","title":"Flux","group":"diffuse","authors":["ann"],"invited":[],"latest_version":1,"changed_after_looking":false},{"id":"0664852422a47007f35e52dc608d16d5","title":"Flux","group":"diffuse","authors":["bob"],"invited":[],"latest_version":1,"changed_after_looking":false},{"id":"0664852433d2e056965b54b50365f58b","title":"Flux","group":"diffuse","authors":["ann"],"invited":[],"latest_version":1,"changed_after_looking":true}],"next":null}
ann /people/ann/looks {"items":[{"plan":"06648523efe058a71370b152d39c6d23","version":1,"at":"2027-01-08T01:47:41.060Z"},{"plan":"0664852400c878bf48e5d594ec6e62cf","version":1,"at":"2027-01-08T01:47:41.061Z"},{"plan":"0664852433d2e056965b54b50365f58b","version":1,"at":"2027-01-08T01:47:42.175Z"}],"next":null}
ann /people/bob/looks {"items":[],"next":null}
ann /people/rae/looks {"items":[{"plan":"06648523efe058a71370b152d39c6d23","version":1,"at":"2027-01-08T01:47:42.177Z"}],"next":null}
ann /plans/06648523efe058a71370b152d39c6d23/permits {"items":[{"plan":"06648523efe058a71370b152d39c6d23","version":1,"status":"opened","approved_by":"rae","approved_at":"2027-01-08T01:47:37.719Z","opened_at":"2027-01-08T01:47:41.060Z","runs":[1],"count":1,"changed_after_looking":false}],"next":null}
ann /plans/0664852400c878bf48e5d594ec6e62cf/permits {"items":[{"plan":"0664852400c878bf48e5d594ec6e62cf","version":1,"status":"opened","approved_by":"rae","approved_at":"2027-01-08T01:47:38.830Z","opened_at":"2027-01-08T01:47:41.061Z","runs":[1],"count":2,"changed_after_looking":false}],"next":null}
ann /plans/0664852411b4802351fb41268288660d/permits {"items":[{"plan":"0664852411b4802351fb41268288660d","version":1,"status":"unused","approved_by":"rae","approved_at":"2027-01-08T01:47:39.936Z","runs":[1]}],"next":null}
ann /plans/0664852422a47007f35e52dc608d16d5/permits {"items":[{"plan":"0664852422a47007f35e52dc608d16d5","version":1,"status":"unused","approved_by":"rae","approved_at":"2027-01-08T01:47:41.058Z","runs":[100,101,102,103,104,105,106,107,108,109,110,111,112,113,114,115,116,117,118,119,120,121,122,123,124,125,126,127,128,129,130,131,132,133,134,135,136,137,138,139,140,141,142,143,144,145,146,147,148,149,150,151,152,153,154,155,156,157,158,159,160,161,162,163,164,165,166,167,168,169,170,171,172,173,174,175,176,177,178,179,180,181,182,183,184,185,186,187,188,189,190,191,192,193,194,195,196,197,198,199,200]}],"next":null}
ann /plans/0664852433d2e056965b54b50365f58b/permits {"items":[{"plan":"0664852433d2e056965b54b50365f58b","version":1,"status":"opened","approved_by":"rae","approved_at":"2027-01-08T01:47:42.173Z","opened_at":"2027-01-08T01:47:42.175Z","runs":[1,2,100],"count":2,"changed_after_looking":true}],"next":null}
ann /runs/1/permits {"items":[{"plan":"06648523efe058a71370b152d39c6d23","version":1,"status":"opened","approved_by":"rae","approved_at":"2027-01-08T01:47:37.719Z","opened_at":"2027-01-08T01:47:41.060Z","count":1,"changed_after_looking":false},{"plan":"0664852400c878bf48e5d594ec6e62cf","version":1,"status":"opened","approved_by":"rae","approved_at":"2027-01-08T01:47:38.830Z","opened_at":"2027-01-08T01:47:41.061Z","count":2,"changed_after_looking":false},{"plan":"0664852411b4802351fb41268288660d","version":1,"status":"unused","approved_by":"rae","approved_at":"2027-01-08T01:47:39.936Z"},{"plan":"0664852433d2e056965b54b50365f58b","version":1,"status":"opened","approved_by":"rae","approved_at":"2027-01-08T01:47:42.173Z","opened_at":"2027-01-08T01:47:42.175Z","count":1,"changed_after_looking":true}],"next":null}
ann /runs/2/permits {"items":[{"plan":"0664852433d2e056965b54b50365f58b","version":1,"status":"opened","approved_by":"rae","approved_at":"2027-01-08T01:47:42.173Z","opened_at":"2027-01-08T01:47:42.175Z","count":1,"changed_after_looking":true}],"next":null}
ann /runs/100/permits {"items":[{"plan":"0664852422a47007f35e52dc608d16d5","version":1,"status":"unused","approved_by":"rae","approved_at":"2027-01-08T01:47:41.058Z"},{"plan":"0664852433d2e056965b54b50365f58b","version":1,"status":"opened","approved_by":"rae","approved_at":"2027-01-08T01:47:42.173Z","opened_at":"2027-01-08T01:47:42.175Z","count":0,"changed_after_looking":true}],"next":null}
