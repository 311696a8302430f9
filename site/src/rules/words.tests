expect in_a_list(["Ada"]) == "Ada"
expect in_a_list(["Ada", "Ben", "Cora"]) == "Ada, Ben and Cora"
