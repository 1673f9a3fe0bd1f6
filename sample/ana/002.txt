{shade>The bus stop on Elm [sic] is an oven in July.<shade}

When does the library reopen?
