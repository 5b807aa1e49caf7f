{"title":"Older","book":{"contents":{"records":{"households":{"entries":{"H1":{"area":"North"},"H2":{"area":"South"},"H3":{"area":"South"}},"merged":{},"removed":[]},"participants":{"entries":{"A":{"household":"H1","age":"adult"},"B":{"household":"H1","age":"child"},"C":{"household":"H2","age":"adult"},"D":{"household":"H3","age":"older"},"E":{},"F":{"household":"H3","age":"child"}},"merged":{},"removed":[]},"programs":{"food":"Food","advice":"Advice","events":"Events"},"activities":{"pantry-1":{"program":"food","title":"Winter pantry","date":"2026-01-10","attendees":["A","B","C"],"head_count":0,"is_head_count_blank":false},"pantry-2":{"program":"food","title":"Spring pantry","date":"2026-04-01","attendees":["A","C"],"head_count":0,"is_head_count_blank":false},"clinic":{"program":"advice","title":"Debt clinic","date":"2026-03-31","attendees":["A","D"],"head_count":0,"is_head_count_blank":false},"fair":{"program":"events","title":"Fair","date":"2026-07-04","attendees":[],"head_count":10,"is_head_count_blank":false},"supper":{"program":"events","title":"Supper","date":"2026-12-31","attendees":["E"],"head_count":6,"is_head_count_blank":false}},"old_program_keys":{},"old_activity_names":{}},"views":{"helped":{"name":"Families helped","scope":{"unit":"households","programs":["food","advice"],"areas":[],"ages":[]}},"everyone":{"name":"Everyone","scope":{"unit":"people","programs":[],"areas":[],"ages":[]}}},"statements":{"families":{"sentence":"We helped over two families.","source":"","view_id":"helped","assertion":{"wording":"more_than","figure":2}},"crowd":{"sentence":"We met at least 15 people.","source":"","view_id":"everyone","assertion":{"wording":"at_least","figure":15}},"back":{"sentence":"Over 2 per cent of families came back","source":"","view_id":"helped","assertion":{"wording":"more_than","figure":2}}},"imported":{"sessions":[],"households":[],"ages":[],"areas":[]}},"log":[{"at":"1970-01-01T00:00:00.000Z","summary":"Added the claim “Over 2 per cent of families came back”","reason":"A test","shifts":[{"statement_id":"back","after":{"sentence":"Over 2 per cent of families came back","assertion":{"wording":"more_than","figure":2},"unit":"households","range":{"low":3,"high":3},"verdict":"supported"}}]}],"sign_offs":{"back":{"name":"Ruth","at":"1970-01-01T00:00:00.000Z","has_checked_warning":false}}},"min_group_size":5,"is_sample":false}
