// Why a recipe's steps write what each field should get.
part of recipes
