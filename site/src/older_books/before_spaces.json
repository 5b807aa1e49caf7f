{"title":"Older","book":{"contents":{"records":{"households":{"entries":{"H1":{"area":"North"},"H2":{"area":"South"},"H3":{"area":"South"},"H7":{"area":"Old Town"},"H8":{"area":"Old  Town"},"H9":{}},"merged":{},"removed":[]},"participants":{"entries":{"A":{"household":"H1","age":"adult"},"B":{"household":"H1","age":"child"},"C":{"household":"H2","age":"adult"},"D":{"household":"H3","age":"older"},"E":{},"F":{"household":"H3","age":"child"},"P1":{"household":"H7"},"P2":{"household":"H8"},"P3":{"household":"H9"}},"merged":{},"removed":[]},"programs":{"food":"Food","advice":"Advice","events":"Events","june-program-0":"Teens","july-program-0":"Lunch Club","july-program-1":"Lunch  Club"},"activities":{"pantry-1":{"program":"food","title":"Winter pantry","date":"2026-01-10","attendees":["A","B","C"],"head_count":0,"is_head_count_blank":false},"pantry-2":{"program":"food","title":"Spring pantry","date":"2026-04-01","attendees":["A","C"],"head_count":0,"is_head_count_blank":false},"clinic":{"program":"advice","title":"Debt clinic","date":"2026-03-31","attendees":["A","D"],"head_count":0,"is_head_count_blank":false},"fair":{"program":"events","title":"Fair","date":"2026-07-04","attendees":[],"head_count":10,"is_head_count_blank":false},"supper":{"program":"events","title":"Supper","date":"2026-12-31","attendees":["E"],"head_count":6,"is_head_count_blank":false},"may-activity-0":{"program":"food","title":"Pantry","date":"2026-05-01","attendees":["P1"],"head_count":0,"is_head_count_blank":true},"june-activity-0":{"program":"june-program-0","title":"Taster","date":"2026-06-01","attendees":["P2","P3"],"head_count":0,"is_head_count_blank":false},"june-activity-3":{"program":"food","title":"Pantry","date":"2026-06-09","attendees":["P2"],"head_count":0,"is_head_count_blank":true},"july-activity-0":{"program":"july-program-0","title":"Lunch","date":"2026-07-01","attendees":["A"],"head_count":0,"is_head_count_blank":true},"july-activity-1":{"program":"july-program-1","title":"Lunch","date":"2026-07-02","attendees":["C"],"head_count":0,"is_head_count_blank":true}},"old_program_keys":{"june-program-0":["youth  club"]},"old_activity_names":{"june-activity-0":[{"program":"june-program-0","program_key":"youth  club","date":"2026-06-01","title_key":"open day"},{"program":"june-program-0","program_key":"youth  club","date":"2026-06-01","title_key":"taster"}]}},"views":{"helped":{"name":"Families helped","scope":{"unit":"households","programs":["food","advice"],"areas":[],"ages":[],"min_visits":1,"newness":"either"}},"everyone":{"name":"Everyone","scope":{"unit":"people","programs":[],"areas":[],"ages":[],"min_visits":1,"newness":"either"}},"town":{"name":"Town families","scope":{"unit":"households","programs":["food","advice"],"areas":["Old Town"],"ages":[],"min_visits":1,"newness":"either"}}},"statements":{"families":{"sentence":"We helped over two families.","source":"","view_id":"helped","assertion":{"wording":"more_than","figure":2,"is_share":false}},"crowd":{"sentence":"We met at least 15 people.","source":"","view_id":"everyone","assertion":{"wording":"at_least","figure":15,"is_share":false}},"town":{"sentence":"At most 1 family came from Old Town","source":"","view_id":"town","assertion":{"wording":"at_most","figure":1,"is_share":false}}},"imported":{"sessions":[[["food","2026-05-01","pantry"],{"codes":["P1"],"has_head_count":false}],[["youth  club","2026-06-01","open day"],{"codes":["P2","P3"],"has_head_count":false}],[["youth  club","2026-06-08","games  night"],{"codes":["P2"],"has_head_count":false}],[["youth  club","2026-06-08","games night"],{"codes":["P3"],"has_head_count":false}],[["food","2026-06-09","pantry"],{"codes":["P2"],"has_head_count":false}],[["lunch club","2026-07-01","lunch"],{"codes":["A"],"has_head_count":false}],[["lunch  club","2026-07-02","lunch"],{"codes":["C"],"has_head_count":false}]],"households":[["P1","H7"],["P2","H8"],["P3","H9"]],"ages":[],"areas":[["H7","old town"],["H8","old  town"],["H9","old  town"]]}},"log":[{"at":"1970-01-01T00:00:00.000Z","summary":"Imported may: 1 row, with 0 new programs, 1 new activity and 1 new participant","reason":"","shifts":[{"statement_id":"families","before":{"sentence":"We helped over two families.","assertion":{"wording":"more_than","figure":2,"is_share":false},"unit":"households","range":{"low":3,"high":3},"verdict":"supported","has_nothing_earlier":false,"whole_doubts":{"may_leave_some_out":false,"has_nothing_earlier":false}},"after":{"sentence":"We helped over two families.","assertion":{"wording":"more_than","figure":2,"is_share":false},"unit":"households","range":{"low":4,"high":4},"verdict":"supported","has_nothing_earlier":false,"whole_doubts":{"may_leave_some_out":false,"has_nothing_earlier":false}}},{"statement_id":"crowd","before":{"sentence":"We met at least 15 people.","assertion":{"wording":"at_least","figure":15,"is_share":false},"unit":"people","range":{"low":10,"high":21},"verdict":"uncertain","has_nothing_earlier":false,"whole_doubts":{"may_leave_some_out":false,"has_nothing_earlier":false}},"after":{"sentence":"We met at least 15 people.","assertion":{"wording":"at_least","figure":15,"is_share":false},"unit":"people","range":{"low":10,"high":22},"verdict":"uncertain","has_nothing_earlier":false,"whole_doubts":{"may_leave_some_out":false,"has_nothing_earlier":false}}}]},{"at":"1970-01-01T00:00:00.000Z","summary":"Added the view “Town families”","reason":"","shifts":[]},{"at":"1970-01-01T00:00:00.000Z","summary":"Added the claim “At most 1 family came from Old Town”","reason":"","shifts":[{"statement_id":"town","after":{"sentence":"At most 1 family came from Old Town","assertion":{"wording":"at_most","figure":1,"is_share":false},"unit":"households","range":{"low":1,"high":1},"verdict":"supported","has_nothing_earlier":false,"whole_doubts":{"may_leave_some_out":false,"has_nothing_earlier":false}}}]},{"at":"1970-01-01T00:00:00.000Z","summary":"Imported june: 5 rows, with 1 new program, 4 new activities and 2 new participants","reason":"","shifts":[{"statement_id":"families","before":{"sentence":"We helped over two families.","assertion":{"wording":"more_than","figure":2,"is_share":false},"unit":"households","range":{"low":4,"high":4},"verdict":"supported","has_nothing_earlier":false,"whole_doubts":{"may_leave_some_out":false,"has_nothing_earlier":false}},"after":{"sentence":"We helped over two families.","assertion":{"wording":"more_than","figure":2,"is_share":false},"unit":"households","range":{"low":5,"high":5},"verdict":"supported","has_nothing_earlier":false,"whole_doubts":{"may_leave_some_out":false,"has_nothing_earlier":false}}},{"statement_id":"crowd","before":{"sentence":"We met at least 15 people.","assertion":{"wording":"at_least","figure":15,"is_share":false},"unit":"people","range":{"low":10,"high":22},"verdict":"uncertain","has_nothing_earlier":false,"whole_doubts":{"may_leave_some_out":false,"has_nothing_earlier":false}},"after":{"sentence":"We met at least 15 people.","assertion":{"wording":"at_least","figure":15,"is_share":false},"unit":"people","range":{"low":10,"high":24},"verdict":"uncertain","has_nothing_earlier":false,"whole_doubts":{"may_leave_some_out":false,"has_nothing_earlier":false}}}]},{"at":"1970-01-01T00:00:00.000Z","summary":"Removed “Games  night” of 2026-06-08","reason":"","shifts":[]},{"at":"1970-01-01T00:00:00.000Z","summary":"Removed “Games night” of 2026-06-08","reason":"","shifts":[]},{"at":"1970-01-01T00:00:00.000Z","summary":"Corrected household H9: area Old  Town → not recorded","reason":"","shifts":[]},{"at":"1970-01-01T00:00:00.000Z","summary":"Corrected “Open day” of 2026-06-01: title Open day → Taster; head count not recorded → 0","reason":"","shifts":[]},{"at":"1970-01-01T00:00:00.000Z","summary":"Renamed the program “Youth  Club” to “Teens”","reason":"","shifts":[]},{"at":"1970-01-01T00:00:00.000Z","summary":"Imported july: 2 rows, with 2 new programs, 2 new activities and 0 new participants","reason":"","shifts":[]}],"sign_offs":{"town":{"name":"Ruth","at":"1970-01-01T00:00:00.000Z","has_checked_warning":false}}},"min_group_size":5,"is_sample":false}
