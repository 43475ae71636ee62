[
  {
    "region": "GB", "country_code": "44", "exit_prefix": "00", "domestic_prefix": "0",
    "leading_digits": ["1", "2", "3", "5", "7", "8", "9"], "lengths": [9, 10]
  },
  {
    "region": "US", "country_code": "1", "exit_prefix": "011", "domestic_prefix": "1",
    "leading_digits": ["2", "3", "4", "5", "6", "7", "8", "9"], "lengths": [10]
  },
  {
    "region": "CA", "country_code": "1", "exit_prefix": "011", "domestic_prefix": "1",
    "leading_digits": ["416", "514", "604"], "lengths": [10]
  },
  {
    "region": "IT", "country_code": "39", "exit_prefix": "00", "domestic_prefix": "",
    "leading_digits": ["0", "3"], "lengths": [6, 7, 8, 9, 10, 11]
  },
  {
    "region": "BY", "country_code": "375", "exit_prefix": "810", "domestic_prefix": "8",
    "leading_digits": ["1", "2", "3", "4", "8"], "lengths": [9, 10]
  }
]
