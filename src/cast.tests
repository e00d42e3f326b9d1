// The people and the washer that most scenes begin with.
import server/scenarios { TestClient }
import ../share/sale { washer_for }
import ./account { joined }
import ./people { invited }
import ./repairs
import ./sales

// Ann owns the washer, Tom is a technician, and Cleo is a clerk.
pub data Cast { ann: TestClient, tom: TestClient, cleo: TestClient, washer: Text }

// The washer has 24 months for parts and 12 for labor, and today is 2027-03-01.
pub fn Cast.new(sold_on: Str = "2025-06-15") -> Cast {
  (cleo, _) = invited("cleo", :clerk)
  washer = cleo.send(Server.sales.record(washer_for("ann", sold_on)))
  Cast { ann: joined("ann"), tom: invited("tom", :technician).0, cleo, washer }
}

pub fn Cast.report(self) -> Text { @ann.send(Server.repairs.report(@washer, "It won't drain.")) }
