truck,type
T11,ADT30
T12,ADT30
T13,ADT30
T14,ADT30
T15,ADT30
T16,ADT30
T17,ADT30
