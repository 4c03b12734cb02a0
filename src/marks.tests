expect show_known([true, none, false, false, true, true]) == "x.oox x"
