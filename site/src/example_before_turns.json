{"lesson":{"title":"Friday pastry class","opens":480,"closes":750},"ovens":[{"model":{"name":"Deck","shelves":3,"has_steam":true,"heats":6,"cools":3},"rounds":[{"load":[{"shelf":0,"tray":{"id":1,"student":"Amara","pastry":"baguettes","picture":"baguette","needs":{"coolest":230,"hottest":250,"steam":"needed","minutes":22,"closed_minutes":10},"ready":{"from":620,"until":640},"steps":[{"stet_version":2,"name":"Mix and knead","minutes":20,"kind":"hands_on"},{"stet_version":2,"name":"First rise","minutes":60,"kind":"waiting"},{"stet_version":2,"name":"Shape","minutes":15,"kind":"hands_on"},{"stet_version":2,"name":"Final proof","minutes":40,"kind":"waiting"}],"is_free":false}},{"shelf":1,"tray":{"id":2,"student":"Bruno","pastry":"baguettes","picture":"baguette","needs":{"coolest":230,"hottest":250,"steam":"needed","minutes":22,"closed_minutes":10},"ready":{"from":625,"until":645},"steps":[{"stet_version":2,"name":"Mix and knead","minutes":20,"kind":"hands_on"},{"stet_version":2,"name":"First rise","minutes":60,"kind":"waiting"},{"stet_version":2,"name":"Shape","minutes":15,"kind":"hands_on"},{"stet_version":2,"name":"Final proof","minutes":40,"kind":"waiting"}],"is_free":false}},{"shelf":2,"tray":{"id":3,"student":"Chloé","pastry":"country loaf","picture":"loaf","needs":{"coolest":225,"hottest":245,"steam":"needed","minutes":38,"closed_minutes":20},"ready":{"from":635,"until":660},"steps":[{"stet_version":2,"name":"Mix and knead","minutes":20,"kind":"hands_on"},{"stet_version":2,"name":"First rise","minutes":80,"kind":"waiting"},{"stet_version":2,"name":"Shape","minutes":10,"kind":"hands_on"},{"stet_version":2,"name":"Final proof","minutes":45,"kind":"waiting"}],"is_free":false}}],"loading":"together"},{"load":[{"shelf":0,"tray":{"id":4,"student":"Dev","pastry":"croissants","picture":"croissant","needs":{"coolest":190,"hottest":205,"steam":"either","minutes":18,"closed_minutes":10},"ready":{"from":665,"until":685},"steps":[{"stet_version":2,"name":"Mix","minutes":15,"kind":"hands_on"},{"stet_version":2,"name":"Chill","minutes":30,"kind":"waiting"},{"stet_version":2,"name":"Laminate","minutes":50,"kind":"hands_on"},{"stet_version":2,"name":"Shape","minutes":15,"kind":"hands_on"},{"stet_version":2,"name":"Proof","minutes":75,"kind":"waiting"}],"is_free":false}},{"shelf":1,"tray":{"id":5,"student":"Elif","pastry":"croissants","picture":"croissant","needs":{"coolest":190,"hottest":205,"steam":"either","minutes":18,"closed_minutes":10},"ready":{"from":675,"until":695},"steps":[{"stet_version":2,"name":"Mix","minutes":15,"kind":"hands_on"},{"stet_version":2,"name":"Chill","minutes":30,"kind":"waiting"},{"stet_version":2,"name":"Laminate","minutes":50,"kind":"hands_on"},{"stet_version":2,"name":"Shape","minutes":15,"kind":"hands_on"},{"stet_version":2,"name":"Proof","minutes":75,"kind":"waiting"}],"is_free":false}}],"loading":"together"}]},{"model":{"name":"Combi","shelves":3,"has_steam":true,"heats":12,"cools":6},"rounds":[{"load":[{"shelf":0,"tray":{"id":6,"student":"Farid","pastry":"éclairs","picture":"eclair","needs":{"coolest":180,"hottest":200,"steam":"dry","minutes":32,"closed_minutes":25},"ready":{"from":570,"until":600},"steps":[{"stet_version":2,"name":"Cook the panade","minutes":15,"kind":"hands_on"},{"stet_version":2,"name":"Beat in the eggs","minutes":10,"kind":"hands_on"},{"stet_version":2,"name":"Pipe","minutes":15,"kind":"hands_on"}],"is_free":false}},{"shelf":1,"tray":{"id":7,"student":"Greta","pastry":"madeleines","picture":"madeleine","needs":{"coolest":190,"hottest":210,"steam":"dry","minutes":11,"closed_minutes":6},"ready":{"from":565,"until":605},"steps":[{"stet_version":2,"name":"Mix the batter","minutes":15,"kind":"hands_on"},{"stet_version":2,"name":"Chill","minutes":60,"kind":"waiting"},{"stet_version":2,"name":"Fill the molds","minutes":5,"kind":"hands_on"}],"is_free":false}}],"loading":"together"},{"load":[{"shelf":0,"tray":{"id":8,"student":"Hana","pastry":"brioche","picture":"brioche","needs":{"coolest":170,"hottest":190,"steam":"either","minutes":28,"closed_minutes":10},"ready":{"from":640,"until":665},"steps":[{"stet_version":2,"name":"Mix in the butter","minutes":25,"kind":"hands_on"},{"stet_version":2,"name":"First rise","minutes":60,"kind":"waiting"},{"stet_version":2,"name":"Shape","minutes":15,"kind":"hands_on"},{"stet_version":2,"name":"Proof","minutes":50,"kind":"waiting"}],"is_free":false}},{"shelf":1,"tray":{"id":9,"student":"Ivo","pastry":"cinnamon swirls","picture":"swirl","needs":{"coolest":180,"hottest":195,"steam":"either","minutes":20,"closed_minutes":0},"ready":{"from":630,"until":655},"steps":[{"stet_version":2,"name":"Mix and knead","minutes":20,"kind":"hands_on"},{"stet_version":2,"name":"First rise","minutes":50,"kind":"waiting"},{"stet_version":2,"name":"Fill and roll","minutes":15,"kind":"hands_on"},{"stet_version":2,"name":"Proof","minutes":35,"kind":"waiting"}],"is_free":false}}],"loading":"together"}]},{"model":{"name":"Convection","shelves":3,"has_steam":false,"heats":8,"cools":4},"rounds":[{"load":[{"shelf":0,"tray":{"id":10,"student":"Jun","pastry":"macarons","picture":"macaron","needs":{"coolest":145,"hottest":155,"steam":"dry","minutes":16,"closed_minutes":8},"ready":{"from":560,"until":580},"steps":[{"stet_version":2,"name":"Whip the meringue","minutes":15,"kind":"hands_on"},{"stet_version":2,"name":"Fold","minutes":15,"kind":"hands_on"},{"stet_version":2,"name":"Pipe","minutes":10,"kind":"hands_on"},{"stet_version":2,"name":"Let skins form","minutes":35,"kind":"waiting"}],"is_free":false}},{"shelf":1,"tray":{"id":11,"student":"Kofi","pastry":"macarons","picture":"macaron","needs":{"coolest":145,"hottest":155,"steam":"dry","minutes":16,"closed_minutes":8},"ready":{"from":565,"until":585},"steps":[{"stet_version":2,"name":"Whip the meringue","minutes":15,"kind":"hands_on"},{"stet_version":2,"name":"Fold","minutes":15,"kind":"hands_on"},{"stet_version":2,"name":"Pipe","minutes":10,"kind":"hands_on"},{"stet_version":2,"name":"Let skins form","minutes":35,"kind":"waiting"}],"is_free":false}}],"loading":"together"},{"load":[{"shelf":0,"tray":{"id":12,"student":"Léa","pastry":"lemon tart","picture":"tart","needs":{"coolest":165,"hottest":185,"steam":"dry","minutes":25,"closed_minutes":0},"ready":{"from":600,"until":660},"steps":[{"stet_version":2,"name":"Mix the pastry","minutes":15,"kind":"hands_on"},{"stet_version":2,"name":"Chill","minutes":45,"kind":"waiting"},{"stet_version":2,"name":"Line the tin","minutes":15,"kind":"hands_on"},{"stet_version":2,"name":"Cook the curd","minutes":15,"kind":"hands_on"}],"is_free":false}},{"shelf":1,"tray":{"id":13,"student":"Mateo","pastry":"éclairs","picture":"eclair","needs":{"coolest":180,"hottest":200,"steam":"dry","minutes":32,"closed_minutes":25},"ready":{"from":595,"until":625},"steps":[{"stet_version":2,"name":"Cook the panade","minutes":15,"kind":"hands_on"},{"stet_version":2,"name":"Beat in the eggs","minutes":10,"kind":"hands_on"},{"stet_version":2,"name":"Pipe","minutes":15,"kind":"hands_on"}],"is_free":false}}],"loading":"together"}]}],"bench":[{"id":14,"student":"Noor","pastry":"soufflés","picture":"souffle","needs":{"coolest":185,"hottest":200,"steam":"dry","minutes":14,"closed_minutes":14},"ready":{"from":660,"until":665},"steps":[{"stet_version":2,"name":"Cook the base","minutes":20,"kind":"hands_on"},{"stet_version":2,"name":"Cool","minutes":15,"kind":"waiting"},{"stet_version":2,"name":"Whip and fold","minutes":10,"kind":"hands_on"}],"is_free":false},{"id":15,"student":"Oskar","pastry":"cinnamon swirls","picture":"swirl","needs":{"coolest":180,"hottest":195,"steam":"either","minutes":20,"closed_minutes":0},"ready":{"from":635,"until":660},"steps":[{"stet_version":2,"name":"Mix and knead","minutes":20,"kind":"hands_on"},{"stet_version":2,"name":"First rise","minutes":50,"kind":"waiting"},{"stet_version":2,"name":"Fill and roll","minutes":15,"kind":"hands_on"},{"stet_version":2,"name":"Proof","minutes":35,"kind":"waiting"}],"is_free":false},{"id":16,"student":"Priya","pastry":"baguettes","picture":"baguette","needs":{"coolest":230,"hottest":250,"steam":"needed","minutes":22,"closed_minutes":10},"ready":{"from":680,"until":700},"steps":[{"stet_version":2,"name":"Mix and knead","minutes":20,"kind":"hands_on"},{"stet_version":2,"name":"First rise","minutes":60,"kind":"waiting"},{"stet_version":2,"name":"Shape","minutes":15,"kind":"hands_on"},{"stet_version":2,"name":"Final proof","minutes":40,"kind":"waiting"}],"is_free":false}]}
