{shade>The bus stop on Elm [sic] is an oven in July.

When does the library reopen?
