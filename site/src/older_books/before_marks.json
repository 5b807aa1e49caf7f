{"title":"Older","book":{"contents":{"records":{"households":{"entries":{"H1":{"area":"North"},"H2":{"area":"South"},"H3":{"area":"South"},"NULL":{"area":"#N/A"}},"merged":{},"removed":[]},"participants":{"entries":{"A":{"household":"H1","age":"adult"},"B":{"household":"H1","age":"child"},"C":{"household":"H2","age":"adult"},"D":{"household":"H3","age":"older"},"E":{},"F":{"household":"H3","age":"child"},"NA":{"household":"NULL"}},"merged":{},"removed":[]},"programs":{"food":"Food","advice":"Advice","events":"Events"},"activities":{"pantry-1":{"program":"food","title":"Winter pantry","date":"2026-01-10","attendees":["A","B","C"],"head_count":0,"is_head_count_blank":false},"pantry-2":{"program":"food","title":"Spring pantry","date":"2026-04-01","attendees":["A","C"],"head_count":0,"is_head_count_blank":false},"clinic":{"program":"advice","title":"Debt clinic","date":"2026-03-31","attendees":["A","D"],"head_count":0,"is_head_count_blank":false},"fair":{"program":"events","title":"Fair","date":"2026-07-04","attendees":[],"head_count":10,"is_head_count_blank":false},"supper":{"program":"events","title":"Supper","date":"2026-12-31","attendees":["E"],"head_count":6,"is_head_count_blank":false},"may-activity-0":{"program":"food","title":"Pantry","date":"2026-05-01","attendees":["NA"],"head_count":0,"is_head_count_blank":true}},"old_program_keys":{},"old_activity_names":{}},"views":{"helped":{"name":"Families helped","scope":{"unit":"households","programs":["food","advice"],"areas":[],"ages":[],"min_visits":1,"newness":"either"}},"everyone":{"name":"Everyone","scope":{"unit":"people","programs":[],"areas":[],"ages":[],"min_visits":1,"newness":"either"}}},"statements":{"families":{"sentence":"We helped over two families.","source":"","view_id":"helped","assertion":{"wording":"more_than","figure":2,"is_share":false}},"crowd":{"sentence":"We met at least 15 people.","source":"","view_id":"everyone","assertion":{"wording":"at_least","figure":15,"is_share":false}}},"imported":{"sessions":[[["food","2026-05-01","pantry"],{"codes":["NA"],"has_head_count":false}]],"households":[["NA","NULL"]],"ages":[],"areas":[["NULL","#n/a"]]}},"log":[{"at":"1970-01-01T00:00:00.000Z","summary":"Imported may: 1 row, with 0 new programs, 1 new activity and 1 new participant","reason":"","shifts":[{"statement_id":"families","before":{"sentence":"We helped over two families.","assertion":{"wording":"more_than","figure":2,"is_share":false},"unit":"households","range":{"low":3,"high":3},"verdict":"supported","has_nothing_earlier":false,"whole_doubts":{"may_leave_some_out":false,"has_nothing_earlier":false}},"after":{"sentence":"We helped over two families.","assertion":{"wording":"more_than","figure":2,"is_share":false},"unit":"households","range":{"low":4,"high":4},"verdict":"supported","has_nothing_earlier":false,"whole_doubts":{"may_leave_some_out":false,"has_nothing_earlier":false}}},{"statement_id":"crowd","before":{"sentence":"We met at least 15 people.","assertion":{"wording":"at_least","figure":15,"is_share":false},"unit":"people","range":{"low":10,"high":21},"verdict":"uncertain","has_nothing_earlier":false,"whole_doubts":{"may_leave_some_out":false,"has_nothing_earlier":false}},"after":{"sentence":"We met at least 15 people.","assertion":{"wording":"at_least","figure":15,"is_share":false},"unit":"people","range":{"low":10,"high":22},"verdict":"uncertain","has_nothing_earlier":false,"whole_doubts":{"may_leave_some_out":false,"has_nothing_earlier":false}}}]}],"sign_offs":{}},"min_group_size":5,"is_sample":false}
