// Where each wine's liters are now.
import fields { Fields }
import ./cellar { Cellar }
import ./laws { total }
import ./wine { Account, WineId }

// `blended` is what the wine has gained from blending, which is negative for a blend's parts.
pub data Balance {
  id: Int,
  wine: Text,
  harvested: Int,
  blended: Int,
  in_vessels: Int,
  bottled: Int,
  sediment: Int,
  lost: Int,
}

pub Balance is Fields

pub fn balance_of(cellar: Cellar, id: WineId) -> Balance {
  require id < cellar.wines.size
  claim result.harvested + result.blended
    == result.in_vessels + result.bottled + result.sediment + result.lost

  // Each figure is under its own heading.
  spec booked = cellar.wines[id].account
  claim result.id == id and result.wine == cellar.wines[id].name
  claim result.harvested == booked.harvested
    and result.blended == booked.blended_in - booked.blended_out
  claim result.bottled == booked.bottled
    and result.sediment == booked.sediment
    and result.lost == booked.lost

  account = cellar.wines[id].account
  Balance {
    id,
    wine: cellar.wines[id].name,
    harvested: account.harvested,
    blended: Int(account.blended_in) - account.blended_out,
    in_vessels: cellar.vessels.sum(vessel => vessel.liters_of(id)),
    bottled: account.bottled,
    sediment: account.sediment,
    lost: account.lost,
  }
}

// A blend that has never been made is left out.
pub fn balances(cellar: Cellar) -> List<Balance> {
  // The rows leave out no liters, and count none twice.
  claim result.sum(row => row.harvested) == cellar.wines.sum(wine => wine.account.harvested)
  claim result.sum(row => row.bottled) == total(cellar.wines, :bottles)
  claim result.sum(row => row.sediment) == total(cellar.wines, :sediment)
  claim result.sum(row => row.lost) == total(cellar.wines, :loss)
  claim every id, wine in cellar.wines {
    if wine.account != Account {} { result.has(balance_of(cellar, id)) }
  }

  var found = List<Balance>()
  for id, wine in cellar.wines {
    if wine.recipe is none or wine.account != Account {} { found.push(balance_of(cellar, id)) }
  }

  found
}
