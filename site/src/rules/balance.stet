// Where each wine's liters are now.
import fields { Fields }
import ./cellar { Cellar }
import ./wine { WineId }

// `blended` is what the wine has gained from blending, which is negative for a blend's parts.
pub data Balance {
  id: Int,
  wine: Text,
  harvested: Int,
  blended: Int,
  in_vessels: Int,
  bottled: Int,
  sediment: Int,
  lost: Int,
}

pub Balance is Fields

pub fn balance_of(cellar: Cellar, id: WineId) -> Balance {
  require id < cellar.wines.size
  claim result.harvested + result.blended
    == result.in_vessels + result.bottled + result.sediment + result.lost

  account = cellar.wines[id].account
  Balance {
    id,
    wine: cellar.wines[id].name,
    harvested: account.harvested,
    blended: Int(account.blended_in) - account.blended_out,
    in_vessels: cellar.vessels.sum(vessel => vessel.liters_of(id)),
    bottled: account.bottled,
    sediment: account.sediment,
    lost: account.lost,
  }
}

// A blend that has never been made is left out.
pub fn balances(cellar: Cellar) -> List<Balance> {
  var found = List<Balance>()
  for id, wine in cellar.wines {
    if wine.recipe is none or wine.account.blended_in > 0 { found.push(balance_of(cellar, id)) }
  }

  found
}
