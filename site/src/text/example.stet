// The texts that an author can start from.

pub const water_and_nets: Str = embed "example.txt"

pub const starter: Str = """
  # My questionnaire
  Village ___ Date ___

  latrine: Does your household have a latrine?
    1 Yes
    2 No

  shared: Do you share it with other households?
    ask if latrine = 1
    1 Yes
    2 No

  people: How many people live here?
    [__] people

  """
