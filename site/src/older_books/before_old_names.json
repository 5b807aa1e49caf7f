{"title":"Older","book":{"contents":{"records":{"households":{"entries":{"H1":{"area":"North"},"H2":{"area":"South"},"H3":{"area":"South"},"H7":{}},"merged":{}},"participants":{"entries":{"A":{"household":"H1","age":"adult"},"B":{"household":"H1","age":"child"},"C":{"household":"H2","age":"adult"},"D":{"household":"H3","age":"older"},"P1":{"household":"H7"},"F":{"household":"H3","age":"child"}},"merged":{"E":"D"}},"programs":{"food":"Food","advice":"Advice","events":"Events"},"activities":{"pantry-1":{"program":"food","title":"Winter pantry","date":"2026-01-10","attendees":["A","B","C"],"head_count":0,"is_head_count_blank":false},"pantry-2":{"program":"food","title":"Spring pantry","date":"2026-04-01","attendees":["A","C"],"head_count":0,"is_head_count_blank":false},"clinic":{"program":"advice","title":"Debt clinic","date":"2026-03-31","attendees":["A","D"],"head_count":0,"is_head_count_blank":false},"fair":{"program":"events","title":"Fair","date":"2026-07-04","attendees":[],"head_count":10,"is_head_count_blank":false},"supper":{"program":"events","title":"Supper","date":"2026-12-31","attendees":["D"],"head_count":6,"is_head_count_blank":false},"may-activity-0":{"program":"food","title":"Pantry","date":"2026-05-01","attendees":["P1"],"head_count":0,"is_head_count_blank":true}}},"views":{"helped":{"name":"Families helped","scope":{"unit":"households","programs":["food","advice"],"areas":[],"ages":[]}},"everyone":{"name":"Everyone","scope":{"unit":"people","programs":[],"areas":[],"ages":[]}}},"statements":{"families":{"sentence":"We helped over two families.","source":"","view_id":"helped","assertion":{"wording":"more_than","figure":2}},"crowd":{"sentence":"We helped over five families.","source":"","view_id":"everyone","assertion":{"wording":"more_than","figure":5}},"almost":{"sentence":"We helped nearly four families.","source":"","view_id":"helped","assertion":{"wording":"about","figure":4}}},"imported":{"sessions":[[["food","2026-05-01","pantry"],{"codes":["P1"],"has_head_count":false}]],"households":[["P1","H7"]],"ages":[],"areas":[]}},"log":[{"at":"1970-01-01T00:00:00.000Z","summary":"Imported may.csv: 1 row, with 0 new programs, 1 new activity and 1 new participant","reason":"","shifts":[{"statement_id":"families","before":{"sentence":"We helped over two families.","assertion":{"wording":"more_than","figure":2},"unit":"households","range":{"low":3,"high":3},"verdict":"supported"},"after":{"sentence":"We helped over two families.","assertion":{"wording":"more_than","figure":2},"unit":"households","range":{"low":4,"high":4},"verdict":"supported"}},{"statement_id":"crowd","before":{"sentence":"We met at least 15 people.","assertion":{"wording":"at_least","figure":15},"unit":"people","range":{"low":10,"high":21},"verdict":"uncertain"},"after":{"sentence":"We met at least 15 people.","assertion":{"wording":"at_least","figure":15},"unit":"people","range":{"low":10,"high":22},"verdict":"uncertain"}}]},{"at":"1970-01-01T00:00:00.000Z","summary":"Merged participant E into D","reason":"","shifts":[{"statement_id":"crowd","before":{"sentence":"We met at least 15 people.","assertion":{"wording":"at_least","figure":15},"unit":"people","range":{"low":10,"high":22},"verdict":"uncertain"},"after":{"sentence":"We met at least 15 people.","assertion":{"wording":"at_least","figure":15},"unit":"people","range":{"low":10,"high":21},"verdict":"uncertain"}}]},{"at":"1970-01-01T00:00:00.000Z","summary":"Added the claim “We helped nearly four families.”","reason":"","shifts":[{"statement_id":"almost","after":{"sentence":"We helped nearly four families.","assertion":{"wording":"about","figure":4},"unit":"households","range":{"low":4,"high":4},"verdict":"supported"}}]},{"at":"1970-01-01T00:00:00.000Z","summary":"Changed the claim “We helped over five families.”","reason":"","shifts":[{"statement_id":"crowd","before":{"sentence":"We met at least 15 people.","assertion":{"wording":"at_least","figure":15},"unit":"people","range":{"low":10,"high":21},"verdict":"uncertain"},"after":{"sentence":"We helped over five families.","assertion":{"wording":"more_than","figure":5},"unit":"people","range":{"low":10,"high":21},"verdict":"supported"}}]}],"sign_offs":{"almost":{"name":"Amir","at":"1970-01-01T00:00:00.000Z"},"crowd":{"name":"Ruth","at":"1970-01-01T00:00:00.000Z"}}},"min_group_size":5,"is_sample":false}
