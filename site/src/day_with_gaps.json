{"plan":{"fields":[{"id":1,"name":"Paddock","length":600,"width":800,"heading":0,"east":380,"north":600,"earlier":{"covered":11,"layout":{"length":600,"width":800,"heading":0,"strips":20},"rejected":[4,5,6]}},{"id":2,"name":"Orchard","length":600,"width":80,"heading":0,"east":-200,"north":600}],"batteries":[{"id":1,"name":"A","minutes":20,"charge":100,"cool_at":0,"landed_at":0},{"id":2,"name":"B","minutes":20,"charge":100,"cool_at":0,"landed_at":0}],"gear":{"airspeed":10,"spacing":40,"reserve":20,"cooling_minutes":15,"charging_minutes":50,"bays":1},"weather":{"wind":{"speed":0,"from":0},"light":{"from":540,"until":900}},"past_flights":[],"departed":[]},"outing":{"day":{"plan":{"fields":[{"id":1,"name":"Paddock","length":600,"width":800,"heading":0,"east":380,"north":600,"earlier":{"covered":11,"layout":{"length":600,"width":800,"heading":0,"strips":20},"rejected":[4,5,6]}},{"id":2,"name":"Orchard","length":600,"width":80,"heading":0,"east":-200,"north":600}],"batteries":[{"id":1,"name":"A","minutes":20,"charge":100,"cool_at":0,"landed_at":0},{"id":2,"name":"B","minutes":20,"charge":100,"cool_at":0,"landed_at":0}],"gear":{"airspeed":10,"spacing":40,"reserve":20,"cooling_minutes":15,"charging_minutes":50,"bays":1},"weather":{"wind":{"speed":0,"from":0},"light":{"from":540,"until":900}},"past_flights":[],"departed":[]},"now":36000,"packs":[{"charge":55,"place":"shelf","cool_at":36900},{"charge":90,"place":"shelf","cool_at":-1803912300}],"covered":[11,0],"rejected":[[0,[6,1]],[1,[]]],"flights":[{"launch":{"field":0,"battery":0,"at":36000,"sortie":{"course":{"field":{"id":1,"name":"Paddock","length":600,"width":800,"heading":0,"east":380,"north":600,"earlier":{"covered":11,"layout":{"length":600,"width":800,"heading":0,"strips":20},"rejected":[4,5,6]}},"spacing":40,"first":3,"air":{"airspeed":10,"wind":{"speed":0,"from":0}}},"count":5,"limits":{"charge":100,"reserve":20,"pace":{"minutes":20,"drain":100},"light_left":18000},"route":{"out":63,"strips":336,"home":140},"budget":{"out":6,"strips":28,"home":12,"reserve":20}}},"landed_at":36000,"report":{"finished":3,"charge_left":55,"is_typical":true}}],"charges":[],"rejections":[{"field":0,"first":1,"end":2,"flights_before":1}]},"timing":{"real":"2027-03-01T15:00:00.000Z"},"last_step":"the battery's reading","is_over":false,"id":7,"entries":[{"battery":1}]}}
