ann /plans/066488e2388260a40a442475a5c80f5c/versions/1/result {"plan":"066488e2388260a40a442475a5c80f5c","version":1,"changed_after_looking":false,"total":5,"runs":[{"run":1,"count":4},{"run":2,"count":1}]}
ann /plans/066488e2388260a40a442475a5c80f5c/permits {"items":[{"plan":"066488e2388260a40a442475a5c80f5c","version":1,"status":"opened","approved_by":"rae","approved_at":"2027-01-08T06:15:35.052Z","opened_at":"2027-01-08T06:15:35.054Z","runs":[1,2],"count":5,"changed_after_looking":false}],"next":null}
ann /runs/1/permits {"items":[{"plan":"066488e2388260a40a442475a5c80f5c","version":1,"status":"opened","approved_by":"rae","approved_at":"2027-01-08T06:15:35.052Z","opened_at":"2027-01-08T06:15:35.054Z","count":4,"changed_after_looking":false}],"next":null}
ann /runs/2/permits {"items":[{"plan":"066488e2388260a40a442475a5c80f5c","version":1,"status":"opened","approved_by":"rae","approved_at":"2027-01-08T06:15:35.052Z","opened_at":"2027-01-08T06:15:35.054Z","count":1,"changed_after_looking":false}],"next":null}
rae /plans/066488e2388260a40a442475a5c80f5c/permits {"items":[{"plan":"066488e2388260a40a442475a5c80f5c","version":1,"status":"opened","approved_by":"rae","approved_at":"2027-01-08T06:15:35.052Z","opened_at":"2027-01-08T06:15:35.054Z","runs":[1,2]}],"next":null}
rae /runs/1/permits {"items":[{"plan":"066488e2388260a40a442475a5c80f5c","version":1,"status":"opened","approved_by":"rae","approved_at":"2027-01-08T06:15:35.052Z","opened_at":"2027-01-08T06:15:35.054Z"}],"next":null}
rae /runs/2/permits {"items":[{"plan":"066488e2388260a40a442475a5c80f5c","version":1,"status":"opened","approved_by":"rae","approved_at":"2027-01-08T06:15:35.052Z","opened_at":"2027-01-08T06:15:35.054Z"}],"next":null}
