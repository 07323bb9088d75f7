// An address names a subtotal, by one member's name for each axis.

must only panic explicitly

import ./axis { Axis }
import ./grid

pub type AddressError = wrong_length(given: Size, axes: Size) | unknown_name(name: Text, axis: Text)

AddressError is Shown {
  fn text(self) -> Text {
    match self {
      :wrong_length(given, axes) =>
        "an address needs one name for each axis, which is {axes} and not {given}"
      :unknown_name(name, axis) => "there is no \"{name}\" on the axis \"{axis}\""
    }
  }
}

// Returns the number of the subtotal that an address names.
pub fn locate(axes: [Axis], address: [Text]) -> Int fails AddressError {
  proved require grid.fits(axes)
  claim succeeds == is_known(axes, address)
  claim if fails error { is_first_mistake(error, axes, address) }
  claim if succeeds {
    0 <= result < grid.subtotal_count(axes) and is_named(axes, result, address)
  }

  // A subtotal's own address leads back to it.
  claim every named: Int {
    if is_named(axes, named, address) { succeeds and result == named }
  } by {
    name_leads_back(axes, named, address)
    if succeeds { name_leads_back(axes, result, address) }
  }

  if address.size != axes.size { fail :wrong_length(address.size, axes.size) }

  var subtotal = 0
  for at, axis in axes {
    invariant 0 <= subtotal < grid.subtotal_count(axes[..at])
    invariant is_named(axes[..at], subtotal, address[..at])
    invariant every i in 0..at { axes[i].has_name(address[i]) }

    member = axis.find(address[at]) else fail :unknown_name(address[at], axis.name)
    proof grid.more_axes_make_more_subtotals(axes, at + 1)
    subtotal = subtotal * axis.member_count() + member
  }

  subtotal
}

pub fn address_of(axes: [Axis], subtotal: Int) -> List<Text> {
  require axes.size <= grid.max_axes
  proved require 0 <= subtotal < grid.subtotal_count(axes)
  claim is_named(axes, subtotal, result)
  claim terminates
  decreases axes.size

  axis = axes.last() else return []

  var address = address_of(axes[..axes.size - 1], subtotal / axis.member_count())
  address.push(axis.name_of(subtotal % axis.member_count()))
  address
}

// Whether an address has one name for each axis, which is on that axis.
pub spec fn is_known(axes: [Axis], address: [Text]) -> Bool {
  address.size == axes.size and every i, axis in axes { axis.has_name(address[i]) }
}

// Whether an error gives an address's wrong length, or else its first name that isn't on its axis.
pub spec fn is_first_mistake(error: AddressError, axes: [Axis], address: [Text]) -> Bool {
  match error {
    :wrong_length(given, needed) =>
      given == address.size and needed == axes.size and given != needed
    :unknown_name(name, axis_name) => address.size == axes.size and any at, axis in axes {
      name == address[at]
        and axis_name == axis.name
        and not axis.has_name(name)
        and every i in 0..at { axes[i].has_name(address[i]) }
    }
  }
}

pub spec fn is_named(axes: [Axis], subtotal: Int, address: [Text]) -> Bool {
  axis = axes.last() else return subtotal == 0 and address.size == 0
  name = address.last() else return false
  subtotal >= 0
    and axis.name_of(subtotal % axis.member_count()) == name
    and is_named(axes[..axes.size - 1], subtotal / axis.member_count(), address[..address.size - 1])
}

// The subtotal that a known address names.
pub spec fn subtotal_named(axes: [Axis], address: [Text]) -> Int {
  axis = axes.last() else return 0
  name = address.last() else return 0
  outer = subtotal_named(axes[..axes.size - 1], address[..address.size - 1])
  outer * axis.member_count() + axis.number_of(name)
}

pub proof fn name_leads_back(axes: [Axis], subtotal: Int, address: [Text]) {
  require is_named(axes, subtotal, address)
  claim is_known(axes, address) and subtotal_named(axes, address) == subtotal

  if axes.last() is some(axis) {
    name_leads_back(
      axes[..axes.size - 1],
      subtotal / axis.member_count(),
      address[..address.size - 1],
    )
  }
}
