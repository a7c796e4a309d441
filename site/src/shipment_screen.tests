// No scene can make a shipment that was saved before loads were weighed, so this server is a fake.
import test_server { TestRequest, TestResponse, text_response }
import test_tabs { css, open_tab }

// What the built server sends an agent for such a shipment.
const unweighed = `
  {
    "stage": "final", "charge": 2404.80, "agent": "Gus", "instructions": "",
    "departs": "2027-01-12", "arrives": "2027-01-17", "heavy_pickup": "", "bulky_pickup": "Dock 1",
    "quote": {
      "heavy": {"id": "a", "goods": "Pans", "seller": "Ann", "cargo": {"weight": 500, "volume": 0.6}},
      "bulky": {"id": "b", "goods": "Pillows", "seller": "Bo", "cargo": {"weight": 80, "volume": 3}},
      "route_id": "r", "lane": {"origin": "Shenzhen", "destination": "Chicago", "mode": "air"},
      "transit_days": 5, "tariff": {"rate": 4, "conversion": 167},
      "days": {"first": "2027-01-09", "last": "2027-01-18"},
      "bill": {
        "heavy": {"alone": 2000, "pays": 1200.40}, "bulky": {"alone": 2004, "pays": 1204.40},
        "total": 2404.80
      }
    }
  }
  `

type OldData {}

OldData is Server {
  fn handle(edit self, request: TestRequest) -> TestResponse? {
    body = match request.path.cut('?').0 {
      "/_calls/account/my_name" => `"Gus"`
      "/_calls/account/is_agent" => "true"
      "/_calls/updates/unread_count" => "0"
      "/_calls/shipments/one" => unweighed
      else => return none
    }

    TestResponse { ..text_response(200, body), headers: [("content-type", "application/json")] }
  }
}

test "an old shipment is final, and says that it wasn't weighed"
    with test_tabs, Server = OldData {} {
  tab = open_tab("/shipments/1001")
  expect tab.texts(css(".stage")) == ["Final"] and tab.texts(css(".price")) == ["$2,404.80"]
  expect tab.is_visible("This shipment wasn't weighed, so it's billed by the posted sizes.")
  expect tab.texts(css(".title-row .badge")) == ["Owed"] and tab.count(css("main button")) == 0
}
