// Where most scenes begin: a shop with its staff, its lists and its plan.
import server/scenarios { TestClient }
import ./steps { add_person, put_plan, upload_lists }

// Returns Eve, who is an engineer, and Pam, who is a purchasing manager.
pub fn add_staff() -> (TestClient, TestClient) {
  (add_person("eve", "engineer"), add_person("pam", "purchasing_manager"))
}

// What a shop makes, written as in samples.tests.
pub data Product { lists: List<Str>, builds: Str }

// Returns the staff, once they've uploaded a product's lists and a plan for it.
pub fn open_shop(
  product: Product,
  stock: Str,
  orders: Str = "",
  lead_times: Str = "",
) -> (TestClient, TestClient) {
  (eve, pam) = add_staff()
  expect upload_lists(eve, product.lists).status() == 204
  expect put_plan(pam, stock, product.builds, orders, lead_times).status() == 204
  (eve, pam)
}

pub const weekly = "1 bike@2, 1 bike@9, 1 bike@16, 1 bike@23"
pub const fasteners = "bolt>screw, nut>clip"

// These take 40 bolts and 20 nuts on each of their days.
pub const bikes = Product {
  lists: ["bike: 2 wheel", "wheel: 2 bolt, 1 nut"],
  builds: "10 bike@5, 10 bike@12, 10 bike@19, 10 bike@26",
}

// Replacing their pins with bolts feeds the `fasteners`.
pub const frames = Product {
  lists: ["frame: 1 pin, 1 nut"],
  builds: "10 frame@3, 10 frame@5, 10 frame@8, 10 frame@12",
}

// With the usual stock and groups, their bolts and nuts change together on March 9, when the bolts
// run short, and their seats on March 16.
pub const seated_bikes = Product {
  lists: ["bike: 2 wheel, 1 bolt, 1 seat", "wheel: 2 bolt, 1 nut"],
  builds: weekly,
}

pub const usual_stock = "7 bolt, 6 nut, 2 seat"
pub const usual_groups: List<Str> = ["bolt>screw 1:2, nut>clip", "seat>saddle"]

// The versions of their two lists, once those groups are committed.
pub const committed_bike: List<Text> = [
  "..2027-03-09: 2 wheel, 1 bolt, 1 seat",
  "2027-03-09..2027-03-16: 2 wheel, 2 screw, 1 seat",
  "2027-03-16..: 2 wheel, 2 screw, 1 saddle",
]

pub const committed_wheel: List<Text> = [
  "..2027-03-09: 2 bolt, 1 nut",
  "2027-03-09..: 4 screw, 1 clip",
]
