import test_server { TestRequest, TestResponse }
import test_tabs { css, open_tab }

// Only an earlier release could have approved this, so no scene can make it.
const cut_but_approved = `
  {
    "id": "ridge", "name": "Ridge", "revision": 7, "approval": {"by": "h", "at": "2027-01-01T09:00:00Z"},
    "names": {"h": "Head guide"}, "entries": 7, "outings": [],
    "rights": {"user_id": "h", "is_head_guide": true, "sections": [1], "waypoints": [0, 2], "outings": []},
    "plan": {
      "limit": 60, "start": 0, "exits": [0, 2], "last_id": 3,
      "sections": [{"id": 1, "name": "West", "guide_id": "h", "end": 2}],
      "waypoints": [
        [0, {"place": {"name": "Farm", "altitude": 900, "note": ""}}],
        [2, {"place": {"name": "Lake", "altitude": 950, "note": ""}}]
      ],
      "paths": [[3, {
        "section": 1, "from": 0, "to": 2, "kind": "leg", "times": {"out": 30, "back": 30},
        "closures": [{"by": "h", "at": "2027-01-01T08:00:00Z", "reason": "Ice"}]
      }]]
    }
  }
  `

type EarlierData {}

EarlierData is Server {
  fn handle(edit self, request: TestRequest) -> TestResponse? {
    body = match request.path.cut('?').0 {
      "/_calls/account/me" => `{"id": "h", "name": "Head guide", "is_head_guide": true}`
      "/_calls/traverses/get" => cut_but_approved
      else => return none
    }

    TestResponse { status: 200, body, headers: [("content-type", "application/json")] }
  }
}

test "an approval that was saved for a cut route is shown with its obstacle"
    with test_tabs, Server = EarlierData {} {
  tab = open_tab("/traverses/ridge?tab=sections")
  expect tab.has_text(css(".approval"), "Approved by Head guide")
  expect tab.texts(css(".approval .over")) == ["There's no open way from Farm to Lake."]
}
