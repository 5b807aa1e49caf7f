{"title":"Older","book":{"contents":{"records":{"households":{"entries":{"H1":{"area":"North"},"H2":{"area":"South"},"H3":{"area":"South"}},"merged":{},"removed":[]},"participants":{"entries":{"A":{"household":"H1","age":"adult"},"B":{"household":"H1","age":"child"},"C":{"household":"H2","age":"adult"},"D":{"household":"H3","age":"older"},"E":{},"F":{"household":"H3","age":"child"}},"merged":{},"removed":[]},"programs":{"food":"Food","advice":"Advice","events":"Events"},"activities":{"pantry-1":{"program":"food","title":"Winter pantry","date":"2026-01-10","attendees":["A","B","C"],"head_count":0,"is_head_count_blank":false},"pantry-2":{"program":"food","title":"Spring pantry","date":"2026-04-01","attendees":["A","C"],"head_count":0,"is_head_count_blank":false},"clinic":{"program":"advice","title":"Debt clinic","date":"2026-03-31","attendees":["A","D"],"head_count":0,"is_head_count_blank":false},"fair":{"program":"events","title":"Fair","date":"2026-07-04","attendees":[],"head_count":10,"is_head_count_blank":false},"supper":{"program":"events","title":"Supper","date":"2026-12-31","attendees":["E"],"head_count":6,"is_head_count_blank":false}},"old_program_keys":{},"old_activity_names":{}},"views":{"helped":{"name":"Families helped","scope":{"unit":"households","programs":["food","advice"],"areas":[],"ages":[],"min_visits":1,"newness":"either"}},"everyone":{"name":"Everyone","scope":{"unit":"people","programs":[],"areas":[],"ages":[],"min_visits":1,"newness":"either"}},"food":{"name":"Food","scope":{"unit":"people","programs":["food"],"areas":[],"ages":[],"min_visits":1,"newness":"either"}},"advice":{"name":"Advice","scope":{"unit":"people","programs":["advice"],"areas":[],"ages":[],"min_visits":1,"newness":"either"}}},"statements":{"families":{"sentence":"We helped over two families.","source":"","view_id":"helped","assertion":{"wording":"more_than","figure":2,"is_share":false}},"crowd":{"sentence":"We met at least 15 people.","source":"","view_id":"everyone","assertion":{"wording":"at_least","figure":15,"is_share":false}},"over":{"sentence":"Over 90% of advice clients also used the food bank","source":"","view_id":"food","assertion":{"wording":"more_than","figure":90,"is_share":true},"out_of":"advice"},"least":{"sentence":"At least 40% of advice clients also used the food bank","source":"","view_id":"food","assertion":{"wording":"at_least","figure":40,"is_share":true},"out_of":"advice"}},"imported":{"sessions":[],"households":[],"ages":[],"areas":[]}},"log":[{"at":"1970-01-01T00:00:00.000Z","summary":"Added the view “Food”","reason":"","shifts":[]},{"at":"1970-01-01T00:00:00.000Z","summary":"Added the view “Advice”","reason":"","shifts":[]},{"at":"1970-01-01T00:00:00.000Z","summary":"Added the claim “Over 90% of advice clients also used the food bank”","reason":"","shifts":[{"statement_id":"over","after":{"sentence":"Over 90% of advice clients also used the food bank","assertion":{"wording":"more_than","figure":90,"is_share":true},"unit":"people","range":{"low":3,"high":3},"verdict":"supported","has_nothing_earlier":false,"whole":{"low":2,"high":2},"whole_doubts":{"may_leave_some_out":true,"has_nothing_earlier":false}}}]},{"at":"1970-01-01T00:00:00.000Z","summary":"Added the claim “At least 40% of advice clients also used the food bank”","reason":"","shifts":[{"statement_id":"least","after":{"sentence":"At least 40% of advice clients also used the food bank","assertion":{"wording":"at_least","figure":40,"is_share":true},"unit":"people","range":{"low":3,"high":3},"verdict":"supported","has_nothing_earlier":false,"whole":{"low":2,"high":2},"whole_doubts":{"may_leave_some_out":true,"has_nothing_earlier":false}}}]}],"sign_offs":{"over":{"name":"Ruth","at":"1970-01-01T00:00:00.000Z","has_checked_warning":true},"least":{"name":"Amir","at":"1970-01-01T00:00:00.000Z","has_checked_warning":true}}},"min_group_size":5,"is_sample":false}
